// Records which key each edit of a map was to, so that two of its versions can be compared in time
// for the edits between them.
//
// The versions form a tree, since the map can go back to an earlier one and be edited again. It
// starts at version 0, and the nth edit makes version n.

type Edit<K: Owned> { key: K, parent: Size }

// The whole map at one version, and the key of each edit that led there from version 0.
pub spec data Version<K: Key + Owned, T: Owned> { entries: Map<K, T>, edited: List<K> }

pub type EditLog<K: Key + Copy + Owned, T: Owned> {
  edits: List<Edit<K>>,
  // The version that the map is at.
  pub readonly version: Size,
  pub readonly versions: ProofOnly<List<Version<K, T>>>,
}
  claim @versions.size == @edits.size + 1 and @version < @versions.size
  claim every at, made in @edits {
    made.parent <= at and @versions[at + 1].follows(@versions[made.parent], made.key)
  }
  claim every at, version in @versions { version.edited.size <= at }

pub fn EditLog.new(entries: ProofOnly<Map<K, T>>) -> EditLog<K, T> {
  claim result.version == 0 and identical(result.versions[0].entries, entries)

  EditLog { edits: [], version: 0, versions: proof_only([Version { entries, edited: [] }]) }
}

// `entries` is the map after the edit.
internal fn EditLog.add(edit self, key: K, entries: ProofOnly<Map<K, T>>) {
  spec before = (old @versions)[old @version]
  proved require every other: K {
    other == key or identical(entries.get(other), @versions[@version].entries.get(other))
  }

  claim identical(@versions, old @versions + [@versions[@version]])
  claim identical(@versions[@version].entries, entries) and @versions[@version].follows(before, key)

  spec made = Version { entries, edited: @versions[@version].edited + [key] }
  @versions = proof_only(@versions + [made])
  @edits.push(Edit { key, parent: @version })
  @version = @edits.size
}

internal fn EditLog.go_back(edit self, version: Size) {
  proved require version < @versions.size
  claim @version == version and identical(@versions, old @versions)

  @version = version
}

// Returns the keys that have been edited or rolled back since an earlier version, each with the
// number of edits that it has gained, less those that it has lost.
internal fn EditLog.net_edits(self, since: Size) -> Map<K, Int> {
  proved require since < @versions.size
  spec before = @versions[since]
  spec now = @versions[@version]
  claim every key: K {
    (result.get(key) else 0) == now.edit_count(key) - before.edit_count(key)
  }

  claim every key: K { result.has(key) or now.agrees(before, key) }

  var counts = Map<K, Int>(), made = List<K>(), there = since, here = @version
  while there != here {
    decreases there + here
    invariant there <= since and here <= @version
    invariant every key: K {
      (counts.get(key) else 0) == @versions[there].edit_count(key) - before.edit_count(key)
        and (counts.has(key) or before.agrees(@versions[there], key))
    }

    invariant every key: K {
      times_in(made, key) == now.edit_count(key) - @versions[here].edit_count(key)
        and (made.has(key) or now.agrees(@versions[here], key))
    }

    if there > here {
      counts.get_or_insert(@edits[there - 1].key, 0) -= 1
      there = @edits[there - 1].parent
    } else {
      made.push(@edits[here - 1].key)
      here = @edits[here - 1].parent
    }
  }

  spec lost = counts
  for at, key in reverse made {
    invariant every other: K {
      (counts.get(other) else 0) == (lost.get(other) else 0) + times_in(made[at..], other)
        and counts.has(other) == (lost.has(other) or made[at..].has(other))
    }

    counts.increment(key)
  }

  counts
}

// The number of edits of the key that led to a version.
pub spec fn EditLog.edit_count(self, version: Int, key: K) -> Int {
  if 0 <= version < @versions.size { @versions[version].edit_count(key) } else { 0 }
}

// Whether a version has the key as these entries do.
pub spec fn EditLog.has_entry(self, version: Int, key: K, entries: Map<K, T>) -> Bool {
  0 <= version < @versions.size and identical(@versions[version].entries.get(key), entries.get(key))
}

spec fn times_in<K: Key + Owned>(keys: [K], key: K) -> Int { keys.count(other => other == key) }

pub spec fn Version.edit_count(self, key: K) -> Int { times_in(@edited, key) }

pub spec fn Version.agrees(self, other: Version<K, T>, key: K) -> Bool {
  identical(@entries.get(key), other.entries.get(key))
}

// Whether this version is one edit of the key on from its parent.
pub spec fn Version.follows(self, parent: Version<K, T>, key: K) -> Bool {
  @edit_count(key) == parent.edit_count(key) + 1 and every other: K {
    other == key or (@edit_count(other) == parent.edit_count(other) and @agrees(parent, other))
  }
}
