// A map whose edits can be rolled back to a checkpoint. Checkpoints nest, and a lookup costs the
// same however many there are.

type Checkpoint<K: Key + Copy + Owned, T: Owned> {
  // What each key held at the checkpoint, for the keys that have been put since.
  replaced: Map<K, T?>,
}

pub type UndoMap<K: Key + Copy + Owned, T: Owned> {
  pub readonly entries: Map<K, T>,
  checkpoints: List<Checkpoint<K, T>>,
}

pub fn UndoMap.new() -> UndoMap<K, T> { UndoMap { entries: Map(), checkpoints: [] } }

pub fn UndoMap.depth(self) -> Size { @checkpoints.size }

pub fn UndoMap.put(edit self, key: K, take value: T) {
  previous = @entries.put(key, value)
  if edit @checkpoints.last() is some(checkpoint) and not checkpoint.replaced.has(key) {
    checkpoint.replaced[key] = previous
  }
}

pub fn UndoMap.add_checkpoint(edit self) { @checkpoints.push(Checkpoint { replaced: Map() }) }

// Returns the entries that rolling back to `depth` checkpoints would undo.
pub fn UndoMap.changes_since<K, T: Copy + Owned>(self, depth: Size) -> Map<K, T> {
  require depth <= @depth()

  var changes = Map<K, T>()
  for checkpoint in @checkpoints[depth..] {
    for key, _ in checkpoint.replaced { changes[key] = @entries[key] }
  }

  changes
}

// Goes back to the latest checkpoint and removes it. Returns the entries that were put since, in
// the order that their keys were first put.
pub fn UndoMap.roll_back(edit self) -> Map<K, T> {
  require @depth() > 0

  checkpoint = @checkpoints.remove(@checkpoints.size - 1)
  var undone = Map<K, T>()
  for (key, previous) in take checkpoint.replaced.into_list() {
    // The keys that are removed are the map's last ones, so the others keep their order.
    latest = match take previous {
      some(value) => @entries.put(key, value)
      none => @entries.swap_remove(key)
    }

    undone[key] = latest else panic("a key that was put is in the map")
  }

  undone
}
