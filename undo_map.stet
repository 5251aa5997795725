// A map whose edits can be rolled back to a checkpoint. Checkpoints nest, and a lookup costs the
// same however many there are.

import ./edit_log { EditLog }

type Checkpoint<K: Key + Copy + Owned, T: Owned> {
  // What each key held at the checkpoint, for the keys that have been put since.
  replaced: Map<K, T?>,
  // The log's version at the checkpoint.
  version: Size,
}

// Follows the map from a checkpoint on, for as long as that checkpoint is there.
pub type Watch<K: Key + Copy + Owned> {
  // The log's version when the watch last caught up.
  version: Size,
  // How many edits of each key lay between the checkpoint and that version.
  edit_counts: Map<K, Int>,
}

pub type UndoMap<K: Key + Copy + Owned, T: Owned> {
  pub readonly entries: Map<K, T>,
  checkpoints: List<Checkpoint<K, T>>,
  // The level of the outermost checkpoint that's watched. If none is, the log stays empty.
  watched_level: Size?,
  log: EditLog<K>,
  // The whole map as it was at each checkpoint.
  pub readonly saved: ProofOnly<List<Map<K, T>>>,
}
  claim @saved.size == @checkpoints.size
  claim every level in 0..@checkpoints.size {
    undoes(@checkpoints[level].replaced, @version(level + 1), @saved[level])
  }

pub fn UndoMap.new() -> UndoMap<K, T> {
  UndoMap {
    entries: Map(),
    checkpoints: [],
    watched_level: none,
    log: EditLog.new(),
    saved: proof_only([]),
  }
}

pub fn UndoMap.depth(self) -> Size { @checkpoints.size }

pub fn UndoMap.put(edit self, key: K, take value: T) {
  claim identical(@entries.get(key), some(old value))
  claim every other: K {
    other == key or identical(@entries.get(other), (old @entries).get(other))
  }

  claim identical(@saved, old @saved)
  claim every level in 0..@depth() {
    every other: K {
      @was_put(level, other)
        == ((old self).was_put(level, other) or (level == @depth() - 1 and other == key))
    }
  }

  previous = @entries.put(key, value)
  if edit @checkpoints.last() is some(checkpoint) and not checkpoint.replaced.has(key) {
    checkpoint.replaced[key] = previous
  }

  if @watched_level is not none { @log.add(key) }
}

pub fn UndoMap.put_all(edit self, take changes: Map<K, T>) {
  claim are_changes(old changes, old @entries, @entries)
  claim identical(@saved, old @saved)
  claim every level in 0..@depth() {
    every key: K {
      @was_put(level, key)
        == ((old self).was_put(level, key) or (level == @depth() - 1 and (old changes).has(key)))
    }
  }

  for at, (key, value) in take changes.into_list() {
    invariant every other: K {
      identical(
        @entries.get(other),
        if is_among_first(old changes, at, other) {
          (old changes).get(other)
        } else {
          (old @entries).get(other)
        },
      )
    }

    invariant every level in 0..@depth() {
      every other: K {
        @was_put(level, other)
          == ((old self).was_put(level, other)
            or (level == @depth() - 1 and is_among_first(old changes, at, other)))
      }
    }

    @put(key, value)
  }
}

pub fn UndoMap.add_checkpoint(edit self) {
  @saved = proof_only(@saved + [@entries])
  @checkpoints.push(Checkpoint { replaced: Map(), version: @log.version })
}

// Starts a watch at the latest checkpoint, which nothing has been put since.
internal fn UndoMap.watch(edit self) -> Watch<K> {
  if @watched_level is none { @watched_level = @depth() - 1 }
  Watch { version: @log.version, edit_counts: Map() }
}

// Returns the keys that have been put or rolled back since the watch last caught up, leaving out
// any put that has been rolled back again. Each has its value, or none if it's back as it was at
// the watch's checkpoint. This takes time for those edits, and not for the others since the
// checkpoint.
internal fn UndoMap.catch_up<K, T: Copy + Owned>(self, edit watch: Watch<K>) -> Map<K, T?> {
  var changes = Map<K, T?>()
  for key, gained in @log.net_edits(watch.version) {
    edit count = watch.edit_counts.get_or_insert(key, 0)
    count += gained
    changes[key] = if count > 0 { some(@entries[key]) } else { none }
  }

  watch.version = @log.version
  changes
}

// Returns the entries that rolling back to `depth` checkpoints would undo.
pub fn UndoMap.changes_since<K, T: Copy + Owned>(self, depth: Size) -> Map<K, T> {
  require depth < @depth()
  claim are_changes(result, @saved[depth], @entries)
  claim every key: K {
    result.has(key) == any level in depth..@depth() { @was_put(level, key) }
  }

  var changes = Map<K, T>()
  for level in depth..@depth() {
    invariant every key, value in changes { identical(@entries.get(key), some(value)) }

    invariant every key: K {
      changes.has(key) or identical(@saved[depth].get(key), @version(level).get(key))
    }

    @copy_changes(level, edit changes)
  }

  changes
}

fn UndoMap.copy_changes<K, T: Copy + Owned>(self, level: Size, edit changes: Map<K, T>) {
  require level < @depth()
  claim every key: K {
    if @was_put(level, key) {
      changes.has(key) and identical(changes.get(key), @entries.get(key))
    } else {
      identical(changes.get(key), (old changes).get(key))
    }
  }

  for key, _ in @checkpoints[level].replaced { changes[key] = @entries[key] }
}

// Goes back to the latest checkpoint and removes it. Returns the entries that were put since, in
// the order that their keys were first put.
pub fn UndoMap.roll_back(edit self) -> Map<K, T> {
  require @depth() > 0
  spec at_checkpoint = (old @saved)[(old self).depth() - 1]
  claim every key: K { identical(@entries.get(key), at_checkpoint.get(key)) }
  claim identical(@saved, (old @saved)[..@depth()]) and @depth() == (old self).depth() - 1
  claim are_changes(result, at_checkpoint, old @entries)
  claim every key: K { result.has(key) == (old self).was_put(@depth(), key) }
  claim every level in 0..@depth() {
    every key: K { @was_put(level, key) == (old self).was_put(level, key) }
  }

  checkpoint = @checkpoints.remove(@checkpoints.size - 1)
  @saved = proof_only(@saved[..@checkpoints.size])
  if @watched_level == @checkpoints.size {
    @watched_level = none
    @log = EditLog.new()
  } else {
    @log.go_back(checkpoint.version)
  }

  undo(edit @entries, checkpoint.replaced)
}

// Does what `roll_back` does, but keeps the checkpoint, and so any watch on it.
pub fn UndoMap.restart(edit self) -> Map<K, T> {
  require @depth() > 0

  edit checkpoint = @checkpoints[@checkpoints.size - 1]
  @log.go_back(checkpoint.version)
  undo(edit @entries, replace(edit checkpoint.replaced, Map()))
}

fn undo<K: Key + Copy + Owned, T: Owned>(
  edit entries: Map<K, T>,
  take replaced: Map<K, T?>,
) -> Map<K, T> {
  claim every key: K {
    if (old replaced).get(key) is some(previous) {
      identical(entries.get(key), previous) and identical(result.get(key), (old entries).get(key))
    } else {
      identical(entries.get(key), (old entries).get(key)) and not result.has(key)
    }
  }

  var undone = Map<K, T>()
  for at, (key, previous) in take replaced.into_list() {
    invariant every other: K {
      if (old replaced).get(other) is some(value) and is_among_first(old replaced, at, other) {
        identical(entries.get(other), value)
          and identical(undone.get(other), (old entries).get(other))
      } else {
        identical(entries.get(other), (old entries).get(other)) and not undone.has(other)
      }
    }

    // The keys that are removed are the map's last ones, so the others keep their order.
    latest = match take previous {
      some(value) => entries.put(key, value)
      none => entries.swap_remove(key)
    }

    undone[key] = latest else panic("a key that was put is in the map")
  }

  undone
}

// The map as it was at a checkpoint, or as it is now for a level past the last one.
pub spec fn UndoMap.version(self, level: Int) -> Map<K, T> {
  if 0 <= level < @saved.size { @saved[level] } else { @entries }
}

// Whether the key was put while this checkpoint was the latest.
pub spec fn UndoMap.was_put(self, level: Int, key: K) -> Bool {
  0 <= level < @checkpoints.size and @checkpoints[level].replaced.has(key)
}

// The keys that were put while this checkpoint was the latest.
pub spec fn UndoMap.keys_put(self, level: Int) -> [K] {
  opaque

  claim every key: K { result.has(key) == @was_put(level, key) }

  if 0 <= level < @checkpoints.size { @checkpoints[level].replaced.keys() } else { [] }
}

// Whether `after` is `before` with these entries put.
pub spec fn are_changes<K: Key, T: Owned>(
  changes: Map<K, T>,
  before: Map<K, T>,
  after: Map<K, T>,
) -> Bool {
  every key: K {
    identical(after.get(key), if changes.has(key) { changes.get(key) } else { before.get(key) })
  }
}

// Whether putting these values back into `after` gives `before`.
spec fn undoes<K: Key, T: Owned>(
  replaced: Map<K, T?>,
  after: Map<K, T>,
  before: Map<K, T>,
) -> Bool {
  every key: K {
    if replaced.get(key) is some(previous) {
      after.has(key) and identical(before.get(key), previous)
    } else {
      identical(before.get(key), after.get(key))
    }
  }
}

// Whether the key is one of the first `count` in the map.
pub spec fn is_among_first<K: Key, T: Owned>(map: Map<K, T>, count: Int, key: K) -> Bool {
  map.position(key) is some(position) and position < count
}
