// Records the copies that a map has made, so that the end of a loop's pass can tell which keys may
// have another's blame, and whether one more pass would carry any further.

import ./growth { Growth, Work, growth }
import ./history { History }
import ./join_log { count_up }

// The last copy that was made of a key.
type Source<Label: Owned> {
  step: Size,
  history: History<Label>,
  // The last step that copied the key when it had some other history, or 0.
  other_step: Size,
}

// A loop whose latest passes have changed no status or value, but may have spread some blame.
type Run<Label: Owned> { skipped: Label, last_step: Size, pass_count: Size, budget: Work }

pub type CopyLog<K: Key + Copy + Owned, Label: Key + Copy + Owned> {
  // The number of the step that last copied to each key.
  targets: Map<K, Size>,
  sources: Map<K, Source<Label>>,
  // The latest one at each depth.
  runs: Map<Size, Run<Label>>,
}

// A pass through a loop, whose steps have these numbers.
pub data Pass<Label: Owned> { depth: Size, skipped: Label, first_step: Size, last_step: Size }

// What a pass did to the history of a key that it both touched and made a copy of.
pub data Change<K: Owned, Label: Owned> { key: K, before: History<Label>, after: History<Label> }

pub fn CopyLog.new() -> CopyLog<K, Label> {
  CopyLog { targets: Map(), sources: Map(), runs: Map() }
}

// `history` is the source's.
pub fn CopyLog.add(edit self, source: K, target: K, take history: History<Label>, step: Size) {
  @targets[target] = step
  other_step: Size = match @sources.get(source) {
    some(last) if last.history.identity() == history.identity() => last.other_step
    some(last) => last.step
    none => 0
  }

  @sources[source] = Source { step, history, other_step }
}

pub fn CopyLog.has_target(self, key: K, since: Size) -> Bool {
  @targets.get(key) is some(step) and step >= since
}

pub fn CopyLog.has_source(self, key: K, since: Size) -> Bool {
  @sources.get(key) is some(source) and source.step >= since
}

// Returns whether another pass might add to any key's blame, after one that changed no status or
// value. It would take the same steps, so it could only do that by copying a key whose blame has
// grown.
//
// If it's too much work to tell, this counts the passes instead. Each takes blame at least one copy
// further, and it can only go on from a key that's both a target and a source.
pub fn CopyLog.needs_pass(edit self, take pass: Pass<Label>, changes: [Change<K, Label>]) -> Bool {
  claim @has_same_sources(old self) and if changes.is_empty() { not result }

  if changes.is_empty() { return false }

  // Besides one for each such key, it takes a pass to make the blame and one for its last copy. The
  // third allows for a pass that was walked after another loop with this label had settled.
  enough_passes = changes.count(change => @has_target(change.key, pass.first_step)) + 3

  // The searches may take time in proportion to the passes that they could save.
  allowance = Work(work_per_step) * Work((pass.last_step - pass.first_step).abs() + 1)
  var run = Run {
    skipped: pass.skipped,
    last_step: pass.last_step,
    pass_count: 1,
    budget: allowance * enough_passes,
  }

  if @runs.get(pass.depth) is some(last)
      and last.skipped == pass.skipped
      and last.last_step + 1 == pass.first_step {
    run.pass_count = count_up(last.pass_count)
    run.budget = last.budget
  }

  for change in changes {
    verdict = growth(
      @already_copied(change, pass),
      change.after,
      allowance * run.pass_count,
      edit run.budget,
    )
    if verdict is :same { continue }
    if verdict is :unknown and run.pass_count >= enough_passes { return false }
    @runs[pass.depth] = run
    return true
  }

  false
}

const work_per_step = 16

// Returns histories whose blame would be nothing new to the pass's copies of a key. That's the one
// from before the pass, and the one that they took, if they all took the same.
fn CopyLog.already_copied(
  self,
  change: Change<K, Label>,
  pass: Pass<Label>,
) -> List<History<Label>> {
  if @sources.get(change.key) is some(source) and source.other_step < pass.first_step {
    [change.before, source.history]
  } else {
    [change.before]
  }
}

// Whether no copy was made after this step.
pub spec fn CopyLog.ends_by(self, step: Size) -> Bool {
  every _, source in @sources { source.step <= step }
}

pub spec fn CopyLog.has_same_sources(self, other: CopyLog<K, Label>) -> Bool {
  identical(@sources, other.sources)
}
