// Records the copies that a map has made, so that the end of a loop's pass can tell which keys may
// have another's blame, and whether one more pass would carry any further.

import ./history { History }

// The last copy that was made of a key.
type LastCopy<Label: Owned> {
  step: Size,
  history: History<Label>,
  // The last step that copied the key when it had some other history, or 0.
  other_step: Size,
}

pub type CopyLog<K: Key + Copy + Owned, Label: Key + Copy + Owned> {
  // The number of the step that last copied to each key.
  targets: Map<K, Size>,
  sources: Map<K, LastCopy<Label>>,
}

pub fn CopyLog.new() -> CopyLog<K, Label> { CopyLog { targets: Map(), sources: Map() } }

// `history` is the source's.
pub fn CopyLog.add(edit self, source: K, target: K, take history: History<Label>, step: Size) {
  @targets[target] = step
  other_step: Size = match @sources.get(source) {
    some(last) if last.history.identity() == history.identity() => last.other_step
    some(last) => last.step
    none => 0
  }

  @sources[source] = LastCopy { step, history, other_step }
}

pub fn CopyLog.has_target(self, key: K, since: Size) -> Bool {
  @targets.get(key) is some(step) and step >= since
}

pub fn CopyLog.has_source(self, key: K, since: Size) -> Bool {
  @sources.get(key) is some(source) and source.step >= since
}

// Returns the history that the key's copies since this step took, if they all took the same.
pub fn CopyLog.only_history_copied(self, key: K, since: Size) -> History<Label>? {
  last = try @sources.get(key)
  if last.other_step < since <= last.step { last.history } else { none }
}

// Whether no copy was made after this step.
pub spec fn CopyLog.ends_by(self, step: Size) -> Bool {
  every _, source in @sources { source.step <= step }
}
