// Tells whether a key's blame has grown, without reading all of its history.
//
// A pass mostly builds on what the key had before, so this reads the top of the old history, and
// then just the part of the new one that doesn't lead there.

import ./history { History, Join, answerable }

pub type Growth = same | grown | unknown

// A count of the joins, sources and labels that a search may read. It's a product of two sizes.
pub type Work = i128

// Returns whether `after` blames anyone that none of `before` does. It reads a little, and then
// four times as much, until it knows or has read about `limit`. That comes out of `budget`.
pub fn growth<Label: Key + Copy + Owned>(
  before: [History<Label>],
  after: History<Label>,
  limit: Work,
  edit budget: Work,
) -> Growth {
  require 0 <= limit <= 1 << 120
  claim terminates
  claim never panics

  var reach: Work = 16
  while budget > 0 {
    invariant 16 <= reach <= max(16, limit)
    decreases limit + 16 - reach

    var survey = Survey<Label> {}
    has_read_before = survey.read(before, reach, edit budget)
    count = survey.reasons.size
    has_read_after = survey.read([after], reach, edit budget)
    if has_read_after and survey.reasons.size == count { return :same }
    if has_read_before and survey.reasons.size > count { return :grown }
    if reach > limit / 4 { break }
    reach *= 4
  }

  :unknown
}

// A skip counts apart from another branch with its label, since a later join may hide it.
type Reason<Label: Owned> = set_by(Label) | missing_in(Label) | skipped(Label)

type Survey<Label: Key + Copy + Owned> {
  reasons: Set<Reason<Label>> = Set(),
  // Each join that it has met, read or not, with the skips that were hidden on every way there.
  met: Map<Size, Set<Label>> = Map(),
  pending: Deque<(Frozen<Join<Label>>, Set<Label>)> = Deque(),
}

// Reads the histories from the top down, apart from the joins that an earlier call met. Returns
// false if that would take more work than `reach`.
fn Survey.read(edit self, histories: [History<Label>], reach: Work, edit budget: Work) -> Bool {
  require reach >= 0
  claim budget >= old budget - reach

  @pending.clear()
  for history in histories { @meet(history, Set()) }
  var left = reach
  while @pending.pop_front() is some((join, hidden)) {
    invariant 0 <= left <= reach
    decreases left

    if not @read_join(join, hidden, edit left) {
      budget -= reach
      return false
    }
  }

  budget -= reach - left
  true
}

// Returns false if there isn't enough work left.
fn Survey.read_join(
  edit self,
  join: Frozen<Join<Label>>,
  take hidden: Set<Label>,
  edit left: Work,
) -> Bool {
  claim if result { 0 <= left < old left }

  if not spend(edit left, Work(join.sources.size + 1) * Work(hidden.size + 1)) { return false }
  if join.skip is :hidden(skip) { hidden.add(skip.label) }
  if join.skip is :blamed(skip) and not hidden.has(skip.label) {
    @reasons.add(:skipped(skip.label))
  }

  for source in join.sources { @meet(source, hidden) }
  for span in join.missed {
    for branch in join.branches.value[span.start..span.end] {
      if not spend(edit left, branch.carried?.ways.size else 1) { return false }
      for way in answerable(branch) { @reasons.add(:missing_in(way.label)) }
    }
  }

  true
}

fn Survey.meet(edit self, history: History<Label>, hidden: Set<Label>) {
  match history {
    :outside_branches => {}
    :set_in(branch) => @reasons.add(:set_by(branch.label))
    :unset_in(branch) => @reasons.add(:missing_in(branch.label))
    :joined(join) => {
      var labels = copy hidden
      if @met.get(join.number) is some(earlier) {
        labels.retain(label => earlier.has(label))
        if labels.size == earlier.size { return }
      }

      @met[join.number] = labels
      @pending.push_back((join, labels))
    }
  }
}

fn spend(edit left: Work, cost: Work) -> Bool {
  if cost > left { return false }
  left -= cost
  true
}
