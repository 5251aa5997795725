// A map whose edits can be rolled back to a checkpoint. Checkpoints nest, and a lookup costs the
// same however many there are.

import ./edit_log { EditLog }

type Checkpoint<K: Key + Copy + Owned, T: Owned> {
  // What each key held at the checkpoint, for the keys that have been put since.
  replaced: Map<K, T?>,
  // The log's version at the checkpoint.
  version: Size,
}

// Follows the map from a checkpoint on, for as long as that checkpoint is there.
pub type Watch<K: Key + Copy + Owned, T: Owned> {
  // The log's version when the watch last caught up.
  version: Size,
  // How many edits of each key lay between the checkpoint and that version.
  edit_counts: Map<K, Int>,
  // The checkpoint's level, and the whole map as it was there and at that version.
  pub readonly level: ProofOnly<Size>,
  pub readonly start: ProofOnly<Map<K, T>>,
  pub readonly seen: ProofOnly<Map<K, T>>,
}

pub type UndoMap<K: Key + Copy + Owned, T: Owned> {
  pub readonly entries: Map<K, T>,
  checkpoints: List<Checkpoint<K, T>>,
  // The level of the outermost checkpoint that's watched. If none is, the log stays empty.
  watched_level: Size?,
  log: EditLog<K, T>,
  // The whole map as it was at each checkpoint.
  pub readonly saved: ProofOnly<List<Map<K, T>>>,
}
  claim @saved.size == @checkpoints.size
  claim every level in 0..@checkpoints.size {
    undoes(@checkpoints[level].replaced, @version(level + 1), @saved[level])
  }
  claim if @watched_level is some(level) { level < @checkpoints.size } else { @log.version == 0 }
  claim every level, checkpoint in @checkpoints {
    checkpoint.version < @log.versions.size and (@is_watched(level) or checkpoint.version == 0)
  }
  claim @logs_versions()
  claim @logs_puts()

pub fn UndoMap.new() -> UndoMap<K, T> {
  UndoMap {
    entries: Map(),
    checkpoints: [],
    watched_level: none,
    log: EditLog.new(proof_only(Map())),
    saved: proof_only([]),
  }
}

pub fn UndoMap.depth(self) -> Size { @checkpoints.size }

pub fn UndoMap.put(edit self, key: K, take value: T) {
  claim identical(@entries.get(key), some(old value))
  claim every other: K {
    other == key or identical(@entries.get(other), (old @entries).get(other))
  }

  claim identical(@saved, old @saved)
  claim every level in 0..@depth() {
    every other: K {
      @was_put(level, other)
        == ((old self).was_put(level, other) or (level == @depth() - 1 and other == key))
    }
  }

  claim @keeps_watches(old self)

  previous = @entries.put(key, value)
  if edit @checkpoints.last() is some(checkpoint) and not checkpoint.replaced.has(key) {
    checkpoint.replaced[key] = previous
  }

  if @watched_level is not none { @log.add(key, proof_only(@entries)) }
}

pub fn UndoMap.put_all(edit self, take changes: Map<K, T>) {
  claim are_changes(old changes, old @entries, @entries)
  claim identical(@saved, old @saved)
  claim every level in 0..@depth() {
    every key: K {
      @was_put(level, key)
        == ((old self).was_put(level, key) or (level == @depth() - 1 and (old changes).has(key)))
    }
  }

  claim @keeps_watches(old self)

  for at, (key, value) in take changes.into_list() {
    invariant every other: K {
      identical(
        @entries.get(other),
        if is_among_first(old changes, at, other) {
          (old changes).get(other)
        } else {
          (old @entries).get(other)
        },
      )
    }

    invariant every level in 0..@depth() {
      every other: K {
        @was_put(level, other)
          == ((old self).was_put(level, other)
            or (level == @depth() - 1 and is_among_first(old changes, at, other)))
      }
    }

    @put(key, value)
  }
}

pub fn UndoMap.add_checkpoint(edit self) {
  claim identical(@entries, old @entries) and identical(@saved, old @saved + [@entries])
  claim every level: Int {
    every key: K { @was_put(level, key) == (old self).was_put(level, key) }
  }

  claim @keeps_watches(old self)

  @saved = proof_only(@saved + [@entries])
  @checkpoints.push(Checkpoint { replaced: Map(), version: @log.version })
}

// Starts a watch at the latest checkpoint, which nothing has been put since.
internal fn UndoMap.watch(edit self) -> Watch<K, T> {
  proved require @depth() > 0 and every key: K { not @was_put(@depth() - 1, key) }
  claim identical(@entries, old @entries) and identical(@saved, old @saved)
  claim identical(@checkpoints, old @checkpoints) and @keeps_watches(old self)
  claim @is_followed_by(result) and result.level == @depth() - 1
  claim identical(result.seen, result.start) and every key: K { not result.saw_put(key) }

  if @watched_level is none {
    @watched_level = @depth() - 1
    @log = EditLog.new(proof_only(@entries))
  }

  Watch {
    version: @log.version,
    edit_counts: Map(),
    level: proof_only(@depth() - 1),
    start: proof_only(@saved[@depth() - 1]),
    seen: proof_only(@saved[@depth() - 1]),
  }
}

// Returns the keys that have been put or rolled back since the watch last caught up, leaving out
// any put that has been rolled back again. Each has its value, or none if it's back as it was at
// the watch's checkpoint. This takes time for those edits, and not for the others since the
// checkpoint.
internal fn UndoMap.catch_up<K, T: Copy + Owned>(self, edit watch: Watch<K, T>) -> Map<K, T?> {
  proved require @is_followed_by(watch)
  claim @is_followed_by(watch) and identical(watch.seen, @entries)
  claim watch.level == (old watch).level and identical(watch.start, (old watch).start)
  claim every key: K { watch.saw_put(key) == @was_put_since(watch.level, key) }
  claim every key: K {
    if watch.saw_put(key) {
      @entries.has(key)
    } else {
      identical(@entries.get(key), watch.start.get(key))
    }
  }

  claim every key: K {
    if result.get(key) is some(change) {
      identical(change, if watch.saw_put(key) { @entries.get(key) } else { none })
    } else {
      identical(@entries.get(key), (old watch).seen.get(key))
        and watch.saw_put(key) == (old watch).saw_put(key)
    }
  }

  prove every key: K { @counts_tell(watch.level, key) } by { counts_tell(self, watch.level, key) }
  net_edits = @log.net_edits(watch.version)
  var changes = Map<K, T?>()
  for key, gained in net_edits {
    invariant every other: K {
      if net_edits.has(other) and not _rest.has(other) {
        watch.edit_count(other) == @edits_since(watch.level, other)
          and changes.get(other) is some(change)
          and identical(change, if watch.saw_put(other) { @entries.get(other) } else { none })
      } else {
        watch.edit_count(other) == (old watch).edit_count(other) and not changes.has(other)
      }
    }

    prove watch.edit_count(key) + gained == @edits_since(watch.level, key)
    prove @counts_tell(watch.level, key)
    prove 0 <= @edits_since(watch.level, key) <= @log.version
    edit count = watch.edit_counts.get_or_insert(key, 0)
    count += gained
    changes[key] = if count > 0 { some(@entries[key]) } else { none }
  }

  watch.version = @log.version
  watch.seen = proof_only(@entries)
  changes
}

// Returns the entries that rolling back to `depth` checkpoints would undo.
pub fn UndoMap.changes_since<K, T: Copy + Owned>(self, depth: Size) -> Map<K, T> {
  require depth < @depth()
  claim are_changes(result, @saved[depth], @entries)
  claim every key: K {
    result.has(key) == any level in depth..@depth() { @was_put(level, key) }
  }

  var changes = Map<K, T>()
  for level in depth..@depth() {
    invariant every key, value in changes { identical(@entries.get(key), some(value)) }

    invariant every key: K {
      changes.has(key) or identical(@saved[depth].get(key), @version(level).get(key))
    }

    @copy_changes(level, edit changes)
  }

  changes
}

fn UndoMap.copy_changes<K, T: Copy + Owned>(self, level: Size, edit changes: Map<K, T>) {
  require level < @depth()
  claim every key: K {
    if @was_put(level, key) {
      changes.has(key) and identical(changes.get(key), @entries.get(key))
    } else {
      identical(changes.get(key), (old changes).get(key))
    }
  }

  prove every key: K { not @was_put(level, key) or @entries.has(key) } by {
    stays_in(self, level + 1, key)
  }

  for key, _ in @checkpoints[level].replaced { changes[key] = @entries[key] }
}

// Goes back to the latest checkpoint and removes it. Returns the entries that were put since, in
// the order that their keys were first put.
pub fn UndoMap.roll_back(edit self) -> Map<K, T> {
  require @depth() > 0
  spec at_checkpoint = (old @saved)[(old self).depth() - 1]
  claim every key: K { identical(@entries.get(key), at_checkpoint.get(key)) }
  claim identical(@saved, (old @saved)[..@depth()]) and @depth() == (old self).depth() - 1
  claim are_changes(result, at_checkpoint, old @entries)
  claim every key: K { result.has(key) == (old self).was_put(@depth(), key) }
  claim every level in 0..@depth() {
    every key: K { @was_put(level, key) == (old self).was_put(level, key) }
  }

  claim @keeps_watches(old self)

  checkpoint = @checkpoints.remove(@checkpoints.size - 1)
  @saved = proof_only(@saved[..@checkpoints.size])
  if @watched_level == @checkpoints.size {
    @watched_level = none
    @log = EditLog.new(proof_only(Map()))
  } else {
    @log.go_back(checkpoint.version)
  }

  undo(edit @entries, checkpoint.replaced)
}

// Does what `roll_back` does, but keeps the checkpoint, and so any watch on it.
pub fn UndoMap.restart(edit self) -> Map<K, T> {
  require @depth() > 0
  spec at_checkpoint = (old @saved)[(old self).depth() - 1]
  claim every key: K { identical(@entries.get(key), at_checkpoint.get(key)) }
  claim identical(@saved, old @saved) and @keeps_watches(old self)
  claim are_changes(result, at_checkpoint, old @entries)
  claim every key: K { result.has(key) == (old self).was_put(@depth() - 1, key) }
  claim every level in 0..@depth() {
    every key: K {
      @was_put(level, key) == (level < @depth() - 1 and (old self).was_put(level, key))
    }
  }

  edit checkpoint = @checkpoints[@checkpoints.size - 1]
  @log.go_back(checkpoint.version)
  undo(edit @entries, replace(edit checkpoint.replaced, Map()))
}

fn undo<K: Key + Copy + Owned, T: Owned>(
  edit entries: Map<K, T>,
  take replaced: Map<K, T?>,
) -> Map<K, T> {
  claim every key: K {
    if (old replaced).get(key) is some(previous) {
      identical(entries.get(key), previous) and identical(result.get(key), (old entries).get(key))
    } else {
      identical(entries.get(key), (old entries).get(key)) and not result.has(key)
    }
  }

  var undone = Map<K, T>()
  for at, (key, previous) in take replaced.into_list() {
    invariant every other: K {
      if (old replaced).get(other) is some(value) and is_among_first(old replaced, at, other) {
        identical(entries.get(other), value)
          and identical(undone.get(other), (old entries).get(other))
      } else {
        identical(entries.get(other), (old entries).get(other)) and not undone.has(other)
      }
    }

    // The keys that are removed are the map's last ones, so the others keep their order.
    latest = match take previous {
      some(value) => entries.put(key, value)
      none => entries.swap_remove(key)
    }

    undone[key] = latest else panic("a key that was put is in the map")
  }

  undone
}

// The map as it was at a checkpoint, or as it is now for a level past the last one.
pub spec fn UndoMap.version(self, level: Int) -> Map<K, T> {
  if 0 <= level < @saved.size { @saved[level] } else { @entries }
}

// Whether the key was put while this checkpoint was the latest.
pub spec fn UndoMap.was_put(self, level: Int, key: K) -> Bool {
  0 <= level < @checkpoints.size and @checkpoints[level].replaced.has(key)
}

// The keys that were put while this checkpoint was the latest.
pub spec fn UndoMap.keys_put(self, level: Int) -> [K] {
  opaque

  claim every key: K { result.has(key) == @was_put(level, key) }

  if 0 <= level < @checkpoints.size { @checkpoints[level].replaced.keys() } else { [] }
}

// Whether the key has been put since this checkpoint, and not rolled back.
pub spec fn UndoMap.was_put_since(self, level: Int, key: K) -> Bool {
  any inner in level..@depth() { @was_put(inner, key) }
}

// Whether the key had been put since the watch's checkpoint, when the watch last caught up.
pub spec fn Watch.saw_put(self, key: K) -> Bool { @edit_count(key) > 0 }

spec fn Watch.edit_count(self, key: K) -> Int { @edit_counts.get(key) else 0 }

// Whether the watch is on one of this map's checkpoints, and may catch up with it.
pub spec fn UndoMap.is_followed_by(self, watch: Watch<K, T>) -> Bool {
  opaque

  claim if result {
    watch.level < @depth() and identical(watch.start, @saved[watch.level])
  }

  @is_watched(watch.level)
    and watch.level < @depth()
    and identical(watch.start, @saved[watch.level])
    and watch.version < @log.versions.size
    and every key: K {
      @log.has_entry(watch.version, key, watch.seen)
        and watch.edit_count(key)
          == @log.edit_count(watch.version, key) - @edits_at(watch.level, key)
    }
}

// Whether each watch that followed `before` still does, unless its checkpoint has gone.
pub spec fn UndoMap.keeps_watches(self, before: UndoMap<K, T>) -> Bool {
  every watch: Watch<K, T> {
    if before.is_followed_by(watch) and watch.level < @depth() { @is_followed_by(watch) }
  }
}

spec fn UndoMap.is_watched(self, level: Int) -> Bool {
  @watched_level is some(outermost) and outermost <= level
}

// The log's version at a checkpoint, or its current one for a level past the last.
spec fn UndoMap.logged(self, level: Int) -> Int {
  if 0 <= level < @checkpoints.size { @checkpoints[level].version } else { @log.version }
}

spec fn UndoMap.edits_at(self, level: Int, key: K) -> Int { @log.edit_count(@logged(level), key) }

spec fn UndoMap.edits_since(self, level: Int, key: K) -> Int {
  @edits_at(@depth(), key) - @edits_at(level, key)
}

// Whether the log has the map as it was at each checkpoint that's watched, and as it is now.
spec fn UndoMap.logs_versions(self) -> Bool {
  opaque
  every level in 0..=@checkpoints.size {
    every key: K {
      if @is_watched(level) { @log.has_entry(@logged(level), key, @version(level)) }
    }
  }
}

// Whether a key has gained edits in the log exactly where it has been put.
spec fn UndoMap.logs_puts(self) -> Bool {
  opaque
  every level in 0..@checkpoints.size {
    every key: K {
      if @is_watched(level) {
        @edits_at(level + 1, key) >= @edits_at(level, key)
          and @was_put(level, key) == (@edits_at(level + 1, key) > @edits_at(level, key))
      }
    }
  }
}

// Whether counting a key's edits since a checkpoint tells whether it has been put since.
spec fn UndoMap.counts_tell(self, level: Int, key: K) -> Bool {
  if @was_put_since(level, key) {
    @edits_since(level, key) > 0 and @entries.has(key)
  } else {
    @edits_since(level, key) == 0 and identical(@entries.get(key), @version(level).get(key))
  }
}

proof fn stays_in<K: Key + Copy + Owned, T: Owned>(map: UndoMap<K, T>, level: Size, key: K) {
  decreases map.depth() - level
  claim if map.version(level).has(key) { map.entries.has(key) }

  if level < map.depth() { stays_in(map, level + 1, key) }
}

proof fn counts_tell<K: Key + Copy + Owned, T: Owned>(map: UndoMap<K, T>, level: Int, key: K) {
  require map.is_watched(level) and level <= map.depth()
  decreases map.depth() - level
  claim map.counts_tell(level, key)

  if level < map.depth() { counts_tell(map, level + 1, key) }
}

// The keys that have been put since this checkpoint, and not rolled back.
pub spec fn UndoMap.keys_put_since(self, level: Int) -> [K] {
  opaque

  claim every key: K { result.has(key) == @was_put_since(level, key) }

  decreases @depth() - level

  if level < @depth() { @keys_put(level) + @keys_put_since(level + 1) } else { [] }
}

// Whether `after` is `before` with these entries put.
pub spec fn are_changes<K: Key, T: Owned>(
  changes: Map<K, T>,
  before: Map<K, T>,
  after: Map<K, T>,
) -> Bool {
  every key: K {
    identical(after.get(key), if changes.has(key) { changes.get(key) } else { before.get(key) })
  }
}

// Whether putting these values back into `after` gives `before`.
spec fn undoes<K: Key, T: Owned>(
  replaced: Map<K, T?>,
  after: Map<K, T>,
  before: Map<K, T>,
) -> Bool {
  every key: K {
    if replaced.get(key) is some(previous) {
      after.has(key) and identical(before.get(key), previous)
    } else {
      identical(before.get(key), after.get(key))
    }
  }
}

// Whether the key is one of the first `count` in the map.
pub spec fn is_among_first<K: Key, T: Owned>(map: Map<K, T>, count: Int, key: K) -> Bool {
  map.position(key) is some(position) and position < count
}
