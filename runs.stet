// Limits what a loop may spend on its blame, once its statuses and values have settled.
//
// A run is a loop's passes in a row that changed no status or value, but may have spread some
// blame. It has a budget for searches that tell whether they did. Where a search can't tell, the
// run goes on until it has had enough passes for any blame to arrive.

import ./counts { count_up }
import ./growth { Growth, Work, growth }
import ./history { History }

// A pass through a loop. Its first step enters the body, and its last is the branch that skips it.
pub data Pass<Label: Owned> { skipped: Label, first_step: Size, last_step: Size }

pub type Run<Label: Key + Copy + Owned> {
  pub readonly last_pass: Pass<Label>,
  pass_count: Size,
  enough_passes: Int,
  // What its searches may still read, in all.
  budget: Work,
}

// Returns `earlier` with this pass added, or a new run if the pass doesn't follow that one.
// `relay_count` is the number of keys that the pass touched, and copied both to and from.
pub fn Run.ending_with(
  take pass: Pass<Label>,
  relay_count: Size,
  earlier: read Run<Label>?,
) -> Run<Label> {
  enough_passes = passes_to_settle(relay_count)
  if earlier is some(run) and pass.follows(run.last_pass) {
    return Run {
      last_pass: pass,
      pass_count: count_up(run.pass_count),
      enough_passes,
      budget: run.budget,
    }
  }

  // The searches may take time in proportion to the passes that they could save.
  budget = pass.work() * enough_passes
  Run { last_pass: pass, pass_count: 1, enough_passes, budget }
}

// Returns whether `after` blames anyone that none of `before` does. No read may cost more than the
// passes so far, so that one long history doesn't use up the whole budget on the first.
pub fn Run.search(edit self, before: [History<Label>], after: History<Label>) -> Growth {
  growth(before, after, @last_pass.work() * @pass_count, edit @budget)
}

pub fn Run.has_had_enough_passes(self) -> Bool { @pass_count >= @enough_passes }

// Each pass takes blame at least one copy further, and it can only go on from a key that's both a
// target and a source. Besides a pass for each of those, it takes one to make the blame and one for
// its last copy. The third allows for a pass that was walked after another loop with this label had
// settled.
fn passes_to_settle(relay_count: Size) -> Int { relay_count + 3 }

// Nothing tells the map where a loop begins, and the label isn't enough, since a loop may be walked
// again later. But no step lies between two passes of one walk, while any set, copy or branch
// between two walks takes one, and may have brought blame that needs all of its passes again.
fn Pass.follows<Label: Key + Copy + Owned>(self, earlier: Pass<Label>) -> Bool {
  @skipped == earlier.skipped and @first_step == earlier.last_step + 1
}

// What walking the pass cost, in a search's units. Its steps are always in order, but no claim says
// so, and `abs` is what shows that this is positive.
fn Pass.work(self) -> Work { work_per_step * Work((@last_step - @first_step).abs() + 1) }

// A step usually adds a few units to a history: a join, its sources and a label or two. This is a
// round number above that, so that a search can read all that a pass added. A smaller one would
// give the same blame, but more loops would have to count their passes.
const work_per_step: Work = 16
