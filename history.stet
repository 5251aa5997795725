// Records how a key got its status, so that the branches responsible can be named on request.
//
// A join links to the histories that it merges, and doesn't list their branches. Lists would be
// copied again at each decision that touches the key, which takes quadratic time in a long script.

part skips, proofs/history, proofs/skips

import ./spans { Span, are_over, merged }

// The failure points or jumps that are passing through one walk of a cleanup.
pub data Carried<Label: Owned> { ways: List<Frozen<Branch<Label>>> } where not ways.is_empty()

// Branches are numbered in the order that they're entered. Several may have the same label.
pub data Branch<Label: Owned> {
  number: Size,
  label: Label,
  carried: Frozen<Carried<Label>>? = none,
}

// Returns those that are to blame if the branch goes without a key.
pub fn answerable<Label: Key + Copy + Owned>(
  branch: Frozen<Branch<Label>>,
) -> List<Frozen<Branch<Label>>> {
  claim not result.is_empty()
  claim every label: Label {
    has_label(result, label) == answers_for(branch.label, branch.carried, label)
  }

  if branch.carried is some(carried) { carried.ways } else { [branch] }
}

pub type History<Label: Owned> =
  | outside_branches
  | set_in(Frozen<Branch<Label>>)
  | unset_in(Frozen<Branch<Label>>)
  | joined(Frozen<Join<Label>>)

// How one key came through one join.
pub type Join<Label: Owned> {
  // Tells this from all of the map's others, even those of the same join's other keys.
  pub readonly number: Size,
  // The number of that join's first key.
  pub readonly first_number: Size,
  // The finishing branches. All of the join's keys share the list.
  pub readonly branches: Frozen<List<Frozen<Branch<Label>>>>,
  // The positions in that list of those that are to blame for going without the key. That leaves
  // out one that skips a loop, whose blame a later join may hide.
  pub readonly missed: List<Span>,
  pub readonly skip: Skip<Label>,
  cause: Cause<Label>,
  // The histories that were merged.
  pub readonly sources: List<History<Label>>,
}
  claim every span in @missed { 0 <= span.start < span.end <= @branches.value.size }

// The branches that are responsible for a key's status. Each list is in the order that its branches
// were entered, and has no label twice.
pub data Blame<Label: Owned> {
  // The branches that set a value which the key may still have.
  set_by: List<Label>,
  // The branches that the key may be missing because of. Each of them either unset it, or went
  // without it while another branch of the same fork touched it.
  missing_in: List<Label>,
}

// Returns the history of a key that has come through a join.
internal fn History.join<Label: Key + Copy + Owned>(
  number: Size,
  first_number: Size,
  take branches: Frozen<List<Frozen<Branch<Label>>>>,
  take missed: List<Span>,
  take skip: Skip<Label>,
  take sources: List<History<Label>>,
) -> History<Label> {
  proved require skip is not :hidden(_) and every source in sources { source.has_true_cause() }
  proved require every span in missed { 0 <= span.start < span.end <= branches.value.size }
  claim result.has_true_cause()
  claim result is :joined(join)
    and join.number == number
    and join.first_number == first_number
    and identical(
      (join.branches, join.missed, join.skip, join.sources),
      (old branches, old missed, old skip, old sources),
    )

  var cause: Cause<Label> = if not missed.is_empty() {
    :branch
  } else if skip is :blamed(branch) {
    :one_skip(branch)
  } else {
    :nobody
  }

  for at, source in sources {
    // So far, it's the cause that a join of just the earlier sources would have.
    invariant cause.sums_up(not missed.is_empty(), skip, sources[..at])

    cause = cause.along_with(source.cause())
  }

  // A map may keep millions of these.
  missed.shrink_to_fit()
  sources.shrink_to_fit()
  history: History<Label> =
    :joined(Frozen.of(Join { number, first_number, branches, missed, skip, cause, sources }))
  proof cause_is_true(history)
  history
}

// Tells a history from the map's others, without reading it. A join that adds nothing to the one
// before counts as that one.
pub type Identity<Label: Owned> =
  | outside_branches
  | set_in(Size, Label)
  | unset_in(Size, Label)
  | joined(Size)

pub fn History.identity<Label: Key + Copy + Owned>(self) -> Identity<Label> {
  match self {
    :outside_branches => :outside_branches
    :set_in(branch) => :set_in(branch.number, branch.label)
    :unset_in(branch) => :unset_in(branch.number, branch.label)
    :joined(join)
      if join.missed.is_empty() and join.skip is :no_pass and join.sources is [:joined(only)] =>
        :joined(only.number)
    :joined(join) => :joined(join.number)
  }
}

// Nearly every join has only a few sources, as an if-else or a pass does. Building a set for each
// of those would cost more than reading a repeat, and `blame` gives the same answer either way.
const max_unchecked_histories = 4

// Leaves out the repeats in a long list, as when many branches copy the same key, so that `blame`
// doesn't take time for each of them.
internal fn without_repeats<Label: Key + Copy + Owned>(
  take histories: List<History<Label>>,
  logged: ProofOnly<List<History<Label>>>,
) -> List<History<Label>> {
  proved require every history in histories { history.is_listed(logged) }
  claim stand_for(result, old histories)

  if histories.size <= max_unchecked_histories { return histories }
  var seen = Set<Identity<Label>>(), kept = List<History<Label>>()
  for at, history in histories {
    invariant stand_for(kept, histories[..at])
    invariant every identity in seen {
      any other in kept { other.identity() == identity }
    }

    prove every other in kept {
      other.identity() != history.identity() or other.names_same(history)
    } by {
      identity_tells(other, history, logged)
    }

    if seen.add(history.identity()) { kept.push(history) }
  }

  kept
}

// `logged` has the history that each join made, at its number.
internal fn History.blame<Label: Key + Copy + Owned>(
  self,
  logged: ProofOnly<List<History<Label>>>,
) -> Blame<Label> {
  proved require @is_listed(logged)
  claim terminates
  claim every role: Role {
    every label: Label { labels(result, role).has(label) == @names(role, label) }
  }

  found = @search(logged)
  proof all_are_found(self, logged, found)
  missed = missed_branches(found.joins.values(), logged)
  missing_in = found.unset_in + missed + @blamed_skips(found, logged)
  Blame { set_by: labels_in_order(found.set_in), missing_in: labels_in_order(missing_in) }
}

// Finds every part of the history.
fn History.search<Label: Key + Copy + Owned>(
  self,
  logged: ProofOnly<List<History<Label>>>,
) -> Found<Label> {
  proved require @is_listed(logged)
  claim terminates
  claim result.is_all_of(self, logged)

  // A history is as deep as its script is long, so this doesn't recurse.
  var pending: List<History<Label>> = [self], found = Found<Label> {}
  while pending.pop() is some(history) {
    decreases pending.sum(other => other.weight())
    invariant every other in pending { other.is_listed(logged) }
    invariant found.is_listed(logged)
    invariant found.will_read(self, pending) and found.misses_nothing(logged, pending)
    invariant every role: Role {
      every label: Label {
        if found.has(role, label) or any other in pending { other.names_branch(role, label) } {
          @names_branch(role, label)
        }
      }
    }

    spec before = found
    spec rest = pending

    // A join can be reached through several branches.
    if history is :joined(join) and found.joins.has(join.number) {
      proof skipping_misses_nothing(self, logged, history, rest, found)
    } else {
      found.add(history)
      if history is :joined(join) { pending.extend(join.sources) }
      proof reading_misses_nothing(self, logged, history, rest, pending, before, found)
    }
  }

  found
}

// The parts of a history that a search has found so far.
type Found<Label: Owned> {
  set_in: List<Frozen<Branch<Label>>> = [],
  unset_in: List<Frozen<Branch<Label>>> = [],
  joins: Map<Size, Frozen<Join<Label>>> = Map(),
}

// Adds a history, but not its sources.
fn Found.add<Label: Key + Copy + Owned>(edit self, history: History<Label>) {
  proved require not (history is :joined(join) and @joins.has(join.number))
  claim @is_after(old self, history)

  match history {
    :outside_branches => {}
    :set_in(branch) => @set_in.push(branch)
    :unset_in(branch) => @unset_in.push(branch)
    :joined(join) => @joins[join.number] = join
  }
}

// Returns the branches that these joins blame for going without their keys. Copies can bring many
// keys of one join together, so this merges their spans, and reads each branch only once.
fn missed_branches<Label: Key + Copy + Owned>(
  take found: List<Frozen<Join<Label>>>,
  logged: ProofOnly<List<History<Label>>>,
) -> List<Frozen<Branch<Label>>> {
  proved require every join in found { join.shares_branches(logged) }
  claim every label: Label {
    has_label(result, label) == any join in old found { join.misses(label) }
  }

  found.sort_by_int(join => join.first_number)
  var missed = List<Frozen<Branch<Label>>>(), spans = List<Span>()
  spec var start = 0
  for at, join in found {
    invariant 0 <= start <= at and (at < found.size or start == at)
    invariant every i in start..at { found[i].first_number == found[at].first_number }
    invariant every position: Int {
      are_over(spans, position) == any i in start..at { are_over(found[i].missed, position) }
    }

    invariant every label: Label {
      has_label(missed, label) == any i in 0..start { found[i].misses(label) }
    }

    spans.extend(join.missed)
    if found.get(at + 1)?.first_number == join.first_number { continue }
    add_answerable(edit missed, join.branches.value, replace(edit spans, []))
    spec start = at + 1
  }

  missed
}

// Adds those that answer for the branches in the spans.
fn add_answerable<Label: Key + Copy + Owned>(
  edit missed: List<Frozen<Branch<Label>>>,
  branches: [Frozen<Branch<Label>>],
  take spans: List<Span>,
) {
  claim every label: Label {
    has_label(missed, label)
      == (has_label(old missed, label) or any at, branch in branches {
        answers_for(branch.label, branch.carried, label) and are_over(old spans, at)
      })
  }

  runs = merged(spans, branches.size)
  for done, run in runs {
    for next in run.start..run.end {
      invariant every label: Label {
        has_label(missed, label)
          == (has_label(old missed, label) or any at, branch in branches {
            answers_for(branch.label, branch.carried, label)
              and (are_over(runs[..done], at) or run.start <= at < next)
          })
      }

      missed.append(answerable(branches[next]))
    }
  }
}

fn labels_in_order<Label: Key + Copy + Owned>(
  take branches: List<Frozen<Branch<Label>>>,
) -> List<Label> {
  claim every label: Label { result.has(label) == has_label(old branches, label) }

  branches.sort_by_int(branch => branch.number)
  Set.of(branches.map(branch => branch.label)).keys()
}

// Whether `label` is to blame if a branch that has the label `own` goes without a key.
pub spec fn answers_for<Label: Key + Copy + Owned>(
  own: Label,
  carried: Frozen<Carried<Label>>?,
  label: Label,
) -> Bool {
  if carried is some(some_carried) { has_label(some_carried.ways, label) } else { own == label }
}

// One of the labels that such a branch answers for.
pub spec fn first_answerable<Label: Key + Copy + Owned>(
  own: Label,
  carried: Frozen<Carried<Label>>?,
) -> Label {
  if carried is some(some_carried) { some_carried.ways[0].label } else { own }
}

// Stands for one of a Blame's two lists.
pub spec type Role = set_by | missing_in

pub spec fn labels<Label: Owned>(blame: Blame<Label>, role: Role) -> [Label] {
  if role is :set_by { blame.set_by } else { blame.missing_in }
}

// Whether the history holds a branch with this label responsible.
pub spec fn History.names<Label: Key + Copy + Owned>(self, role: Role, label: Label) -> Bool {
  @names_branch(role, label) or (role is :missing_in and @names_skip(label))
}

// The same, but leaving out the branches that skip loops.
pub spec fn History.names_branch<Label: Key + Copy + Owned>(
  self,
  role: Role,
  label: Label,
) -> Bool {
  @names_itself(role, label)
    or (self is :joined(join) and any source in join.sources { source.names_branch(role, label) })
}

// Whether this is a join of just that history, which shares its number with no other key.
pub spec fn History.is_join_of_one(self, source: History<Label>, number: Int) -> Bool {
  self is :joined(join)
    and join.number == number
    and join.first_number == number
    and identical(join.sources, [source])
}

// The finishing branches of the join that made the history, if any.
pub spec fn History.branches(self) -> [Frozen<Branch<Label>>] {
  if self is :joined(join) { join.branches.value } else { [] }
}

pub spec fn History.names_any<Label: Key + Copy + Owned>(self, role: Role) -> Bool {
  any label: Label { @names(role, label) }
}

pub spec fn History.names_same<Label: Key + Copy + Owned>(self, other: History<Label>) -> Bool {
  every role: Role {
    every label: Label { @names(role, label) == other.names(role, label) }
  }
}

// Whether `kept` has some of the histories, and names all that they do.
pub spec fn stand_for<Label: Key + Copy + Owned>(
  kept: [History<Label>],
  histories: [History<Label>],
) -> Bool {
  (every one in kept {
    any history in histories { identical(one, history) }
  })
    and every history in histories {
      any one in kept { one.names_same(history) }
    }
}

spec fn History.names_itself<Label: Key + Copy + Owned>(self, role: Role, label: Label) -> Bool {
  match self {
    :outside_branches => false
    :set_in(branch) => role is :set_by and branch.label == label
    :unset_in(branch) => role is :missing_in and branch.label == label
    :joined(join) => role is :missing_in and join.misses(label)
  }
}

// Whether the join itself blames this label for going without the key.
spec fn Join.misses<Label: Key + Copy + Owned>(self, label: Label) -> Bool {
  any at, branch in @branches.value {
    answers_for(branch.label, branch.carried, label) and are_over(@missed, at)
  }
}

// Whether the list has a join with the same branches at this one's `first_number`.
spec fn Join.shares_branches<Label: Key + Copy + Owned>(self, logged: [History<Label>]) -> Bool {
  logged.get(@first_number) is some(:joined(first))
    and identical(first.branches.value, @branches.value)
}

// Whether each join in the history is in the list, at its number. If so, no two share a number.
pub spec fn History.is_listed<Label: Key + Copy + Owned>(self, logged: [History<Label>]) -> Bool {
  if self is :joined(join) {
    join.number < logged.size
      and identical(logged[join.number], self)
      and join.shares_branches(logged)
      and every source in join.sources {
        source.is_listed(logged) and if source is :joined(earlier) { earlier.number < join.number }
      }
  } else {
    true
  }
}
