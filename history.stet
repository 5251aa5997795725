// Records how a key got its status, so that the branches responsible can be named on request.
//
// A join links to the histories that it merges, and doesn't list their branches. Lists would be
// copied again at each decision that touches the key, which takes quadratic time in a long script.

part proofs/history

// The failure points or jumps that are passing through one walk of a cleanup.
pub data Carried<Label: Owned> { ways: List<Frozen<Branch<Label>>> } where not ways.is_empty()

// Branches are numbered in the order that they're entered. Several may have the same label.
pub data Branch<Label: Owned> {
  number: Size,
  label: Label,
  carried: Frozen<Carried<Label>>? = none,
}

// Returns those that are to blame if the branch goes without a key.
pub fn answerable<Label: Key + Copy + Owned>(
  branch: Frozen<Branch<Label>>,
) -> List<Frozen<Branch<Label>>> {
  claim not result.is_empty()
  claim every label: Label {
    has_label(result, label) == answers_for(branch.label, branch.carried, label)
  }

  if branch.carried is some(carried) { carried.ways } else { [branch] }
}

pub type History<Label: Owned> =
  | outside_branches
  | set_in(Frozen<Branch<Label>>)
  | unset_in(Frozen<Branch<Label>>)
  | joined(Frozen<Join<Label>>)

// The positions from `start` up to but not including `end`, in a list of branches.
pub data Span { start: Int, end: Int }

pub fn Span.at(position: Size) -> Span { Span { start: position, end: position + 1 } }

// How one key came through one join.
pub data Join<Label: Owned> {
  // Tells this from all of the map's others, even those of the same join's other keys.
  number: Size,
  // The finishing branches. All of the join's keys share the list.
  branches: Frozen<List<Frozen<Branch<Label>>>>,
  // Whether it ends a pass through a loop. If so, its last branch is the one that skips the body.
  is_pass: Bool,
  // The positions in that list of those that touched the key, and of one that skips a later pass.
  excused: List<Span>,
  // Whether the others may be without the key, since it wasn't definitely set at the fork.
  are_others_missing: Bool,
  // The histories that were merged.
  sources: List<History<Label>>,
}

// The branches that are responsible for a key's status. Each list is in the order that its branches
// were entered, and has no label twice.
pub data Blame<Label: Owned> {
  // The branches that set a value which the key may still have.
  set_by: List<Label>,
  // The branches that the key may be missing because of. Each of them either unset it, or went
  // without it while another branch of the same fork touched it.
  missing_in: List<Label>,
}

// Whether the last thing that happened to the key was a pass through a loop, whose branch that
// skips the body had this label.
pub fn History.is_after_pass<Label: Key + Copy + Owned>(self, skipped: Label) -> Bool {
  self is :joined(join)
    and join.is_pass
    and join.branches.value.last() is some(last)
    and last.label == skipped
}

// Returns a join of just this history, which has no branches of its own and doesn't end a pass.
pub fn History.joined_alone<Label: Key + Copy + Owned>(take self, number: Size) -> History<Label> {
  claim result.names_same(old self)

  :joined(Frozen.of(Join {
    number,
    branches: Frozen.of([]),
    is_pass: false,
    excused: [],
    are_others_missing: false,
    sources: [self],
  }))
}

// `joins` has the history that each join made, at its number.
internal fn History.blame<Label: Key + Copy + Owned>(
  self,
  joins: ProofOnly<List<History<Label>>>,
) -> Blame<Label> {
  proved require @is_listed(joins)
  claim terminates
  claim every role: Role {
    every label: Label { labels(result, role).has(label) == @names(role, label) }
  }

  // A history is as deep as its script is long, so this doesn't recurse.
  var pending: List<History<Label>> = [self], found = Found<Label> {}
  while pending.pop() is some(history) {
    decreases pending.sum(other => other.weight())
    invariant every other in pending { other.is_listed(joins) }
    invariant found.will_read(self, pending) and found.misses_nothing(joins, pending)
    invariant every role: Role {
      every label: Label {
        if found.has(role, label) or any other in pending { other.names(role, label) } {
          @names(role, label)
        }
      }
    }

    spec before = found
    spec rest = pending

    // A join can be reached through several branches.
    if history is :joined(join) and found.joins.has(join.number) {
      proof skipping_misses_nothing(self, joins, history, rest, found)
    } else {
      found.add(history)
      if history is :joined(join) { pending.extend(join.sources) }
      proof reading_misses_nothing(self, joins, history, rest, pending, before, found)
    }
  }

  proof all_are_found(self, joins, found)
  Blame { set_by: labels_in_order(found.set_by), missing_in: labels_in_order(found.missing_in) }
}

// The branches that a search of a history has found so far.
type Found<Label: Owned> {
  set_by: List<Frozen<Branch<Label>>> = [],
  missing_in: List<Frozen<Branch<Label>>> = [],
  // The numbers of the joins that it has read.
  joins: Set<Size> = Set(),
}

// Adds the branches that a history names itself, apart from those in its sources.
fn Found.add<Label: Key + Copy + Owned>(edit self, history: History<Label>) {
  claim @is_after(old self, history)

  if history is :joined(join) { @joins.add(join.number) }
  match history {
    :outside_branches => {}
    :set_in(branch) => @set_by.push(branch)
    :unset_in(branch) => @missing_in.push(branch)
    :joined(join) => if join.are_others_missing {
      excused = positions_in(join.excused)
      for at, branch in join.branches.value {
        invariant every label: Label {
          has_label(@missing_in, label)
            == (has_label(old @missing_in, label) or any i in 0..at {
              answers_for(join.branches.value[i].label, join.branches.value[i].carried, label)
                and not are_over(join.excused, i)
            })
        }

        if not excused.has(at) { @missing_in.append(answerable(branch)) }
      }
    }
  }
}

fn positions_in(spans: [Span]) -> Set<Int> {
  claim every at: Int { result.has(at) == are_over(spans, at) }

  var positions = Set<Int>()
  for done, span in spans {
    for next in span.start..span.end {
      invariant every at: Int {
        positions.has(at) == (are_over(spans[..done], at) or span.start <= at < next)
      }

      positions.add(next)
    }
  }

  positions
}

fn labels_in_order<Label: Key + Copy + Owned>(
  take branches: List<Frozen<Branch<Label>>>,
) -> List<Label> {
  claim every label: Label { result.has(label) == has_label(old branches, label) }

  branches.sort_by_int(branch => branch.number)
  Set.of(branches.map(branch => branch.label)).keys()
}

// Whether `label` is to blame if a branch that has the label `own` goes without a key.
pub spec fn answers_for<Label: Key + Copy + Owned>(
  own: Label,
  carried: Frozen<Carried<Label>>?,
  label: Label,
) -> Bool {
  if carried is some(some_carried) { has_label(some_carried.ways, label) } else { own == label }
}

pub spec fn are_over(spans: [Span], at: Int) -> Bool {
  any span in spans { span.start <= at < span.end }
}

// Stands for one of a Blame's two lists.
pub spec type Role = set_by | missing_in

pub spec fn labels<Label: Owned>(blame: Blame<Label>, role: Role) -> [Label] {
  if role is :set_by { blame.set_by } else { blame.missing_in }
}

// Whether the history holds a branch with this label responsible.
pub spec fn History.names<Label: Key + Copy + Owned>(self, role: Role, label: Label) -> Bool {
  @names_itself(role, label)
    or (self is :joined(join) and any source in join.sources { source.names(role, label) })
}

pub spec fn History.names_any<Label: Key + Copy + Owned>(self, role: Role) -> Bool {
  any label: Label { @names(role, label) }
}

pub spec fn History.names_same<Label: Key + Copy + Owned>(self, other: History<Label>) -> Bool {
  every role: Role {
    every label: Label { @names(role, label) == other.names(role, label) }
  }
}

spec fn History.names_itself<Label: Key + Copy + Owned>(self, role: Role, label: Label) -> Bool {
  match self {
    :outside_branches => false
    :set_in(branch) => role is :set_by and branch.label == label
    :unset_in(branch) => role is :missing_in and branch.label == label
    :joined(join) => role is :missing_in
      and join.are_others_missing
      and any at, branch in join.branches.value {
        answers_for(branch.label, branch.carried, label) and not are_over(join.excused, at)
      }
  }
}

// Whether each join in the history is in the list, at its number. If so, no two share a number.
pub spec fn History.is_listed<Label: Key + Copy + Owned>(self, joins: [History<Label>]) -> Bool {
  if self is :joined(join) {
    join.number < joins.size
      and identical(joins[join.number], self)
      and every source in join.sources { source.is_listed(joins) }
  } else {
    true
  }
}
