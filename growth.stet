// Tells whether a key's blame has grown, without reading all of its history.
//
// A pass mostly builds on what the key had before, so this reads the top of the old history, and
// then just the part of the new one that doesn't lead there.

import ./history { History, Join, answerable }

pub type Growth = same | grown | unknown

// A count of the joins, sources and labels that are read. A limit on it is a product of two sizes,
// which may not fit in an Int.
pub type Work = i128

// Most passes put only a few joins on top of a key's history, and this is enough to read those.
const first_read_size: Work = 16

// No caller gets near this, since two sizes and a small factor multiply to less. It only shows that
// taking two reads out of a budget can't overflow.
const overflow_bound: Work = 1 << 120

// Returns whether `after` blames anyone that none of `before` does. It reads a little of each, and
// then four times as much, until it knows. It gives up if the next read would be larger than
// `max_read_size`, or the reads have used up `budget`.
pub fn growth<Label: Key + Copy + Owned>(
  before: [History<Label>],
  after: History<Label>,
  max_read_size: Work,
  edit budget: Work,
) -> Growth {
  require 0 <= max_read_size <= overflow_bound
  claim terminates
  claim never panics

  var read_size = first_read_size
  while budget > 0 {
    decreases max_read_size + first_read_size - read_size

    var survey = Survey<Label> { read_size }
    has_read_before = survey.read(before, edit budget)
    count = survey.reasons.size
    has_read_after = survey.read([after], edit budget)
    if has_read_after and survey.reasons.size == count { return :same }
    if has_read_before and survey.reasons.size > count { return :grown }
    if read_size > max_read_size / 4 { break }
    read_size *= 4
  }

  :unknown
}

// A skip counts apart from another branch with its label, since a later join may hide it.
type Reason<Label: Owned> = set_by(Label) | missing_in(Label) | skipped(Label)

type Survey<Label: Key + Copy + Owned> {
  // The most work that one read may do, and what the current one has done.
  read_size: Work,
  work_done: Work = 0,
  reasons: Set<Reason<Label>> = Set(),
  // Each join that it has met, read or not, with the skips that were hidden on every way there.
  met: Map<Size, Set<Label>> = Map(),
  pending: Deque<(Frozen<Join<Label>>, Set<Label>)> = Deque(),
}

// Reads the histories from the top down, apart from the joins that an earlier call met, and takes
// the work out of `budget`. Returns false if they're too much for one read.
fn Survey.read(edit self, histories: [History<Label>], edit budget: Work) -> Bool {
  require @read_size >= 0
  claim @read_size == old @read_size and budget >= old budget - @read_size

  @pending.clear()
  for history in histories { @meet(history, Set()) }
  @work_done = 0
  while @pending.pop_front() is some((join, hidden)) {
    decreases @read_size - @work_done

    if not @read_join(join, hidden) {
      budget -= @read_size
      return false
    }
  }

  budget -= @work_done
  true
}

// Returns false if the join is too much for the current read.
fn Survey.read_join(edit self, join: Frozen<Join<Label>>, take hidden: Set<Label>) -> Bool {
  proved require 0 <= @work_done <= @read_size
  claim @read_size == old @read_size and if result { old @work_done < @work_done <= @read_size }

  if not @spend(Work(join.sources.size + 1) * Work(hidden.size + 1)) { return false }
  if join.skip is :hidden(skip) { hidden.add(skip.label) }
  if join.skip is :blamed(skip) and not hidden.has(skip.label) {
    @reasons.add(:skipped(skip.label))
  }

  for source in join.sources { @meet(source, hidden) }
  for span in join.missed {
    for branch in join.branches.value[span.start..span.end] {
      if not @spend(branch.carried?.ways.size else 1) { return false }
      for way in answerable(branch) { @reasons.add(:missing_in(way.label)) }
    }
  }

  true
}

fn Survey.meet(edit self, history: History<Label>, hidden: Set<Label>) {
  match history {
    :outside_branches => {}
    :set_in(branch) => @reasons.add(:set_by(branch.label))
    :unset_in(branch) => @reasons.add(:missing_in(branch.label))
    :joined(join) => {
      var labels = copy hidden
      if @met.get(join.number) is some(earlier) {
        labels.retain(label => earlier.has(label))
        if labels.size == earlier.size { return }
      }

      @met[join.number] = labels
      @pending.push_back((join, labels))
    }
  }
}

fn Survey.spend(edit self, cost: Work) -> Bool {
  if cost > @read_size - @work_done { return false }
  @work_done += cost
  true
}
