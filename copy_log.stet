// Records when each key was last copied to, so that the end of a loop's pass can tell which of the
// keys that it touched may have another's blame.

pub type CopyLog<K: Key + Copy + Owned> {
  // The number of the step that last copied to each key.
  targets: Map<K, Size>,
}

pub fn CopyLog.new() -> CopyLog<K> { CopyLog { targets: Map() } }

pub fn CopyLog.add(edit self, target: K, step: Size) { @targets[target] = step }

pub fn CopyLog.has_target(self, key: K, since: Size) -> Bool {
  @targets.get(key) is some(step) and step >= since
}
