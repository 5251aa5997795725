// Records which key each edit of a map was to, so that two of its versions can be compared in time
// for the edits between them.
//
// The versions form a tree, since the map can go back to an earlier one and be edited again. It
// starts at version 0, and the nth edit makes version n.

type Edit<K: Owned> { key: K, parent: Size }

pub type EditLog<K: Key + Copy + Owned> {
  edits: List<Edit<K>>,
  // The version that the map is at.
  pub readonly version: Size,
}

pub fn EditLog.new() -> EditLog<K> { EditLog { edits: [], version: 0 } }

pub fn EditLog.add(edit self, key: K) {
  @edits.push(Edit { key, parent: @version })
  @version = @edits.size
}

internal fn EditLog.go_back(edit self, version: Size) { @version = version }

// Returns the keys that have been edited or rolled back since an earlier version, each with the
// number of edits that it has gained, less those that it has lost.
internal fn EditLog.net_edits(self, since: Size) -> Map<K, Int> {
  var counts = Map<K, Int>(), made = List<K>(), there = since, here = @version
  while there != here {
    if there > here {
      counts.get_or_insert(@edits[there - 1].key, 0) -= 1
      there = @edits[there - 1].parent
    } else {
      made.push(@edits[here - 1].key)
      here = @edits[here - 1].parent
    }
  }

  for key in reverse made { counts.increment(key) }
  counts
}
