// Collects the branches of one fork that finish. ways.stet joins them.

part points, ways, proofs/finished, proofs/points

import ./counts { count_up }
import ./ends {
  End, always_has, any_left_alone, any_touched, are_made_from, blames, ends_with_skip,
  has_joined_blame, has_joined_value, is_combination, is_join_of, is_made_from, is_only_value,
  keeps_lone_value, listed, never_has, touched_values, values_to_join, was_set_before,
}
import ./history { Branch, History, Skip, first_answerable, stand_for, without_repeats }
import ./join_log { JoinLog }
import ./spans { Span, are_over, gaps }
import ./status { Status }
import ./undo_map { UndoMap, Watch, are_changes, is_among_first }

// Tells the edit that gave a key its value from the key's others, by the number of the step or the
// join that made it. A join that has only one value passes that one on, and makes no edit.
pub type Origin = no_value | step(Size) | join(Size)

// What's known about a key, and why.
pub type Fact<V: Owned, Label: Key + Copy + Owned> {
  pub readonly status: Status<V>,
  pub readonly history: History<Label>,
  origin: Origin,
}
  claim is_explained(@status, @history) and @history.has_true_cause()
  claim (@origin is :no_value) == (@status is :unset)

// `branch` is the one that makes the edit, or none outside any fork.
pub fn Fact.set(take value: V, take branch: Frozen<Branch<Label>>?, step: Size) -> Fact<V, Label> {
  history: History<Label> = if take branch is some(setter) {
    :set_in(setter)
  } else {
    :outside_branches
  }

  Fact { status: :definitely_set(value), history, origin: :step(step) }
}

pub fn Fact.unset(take branch: Frozen<Branch<Label>>?) -> Fact<V, Label> {
  history: History<Label> = if take branch is some(unsetter) {
    :unset_in(unsetter)
  } else {
    :outside_branches
  }

  prove if history is :unset_in(unsetter) { history.names(:missing_in, unsetter.label) }
  Fact { status: :unset, history, origin: :no_value }
}

// Returns the same status and blame, as a new edit.
pub fn Fact.copied(take self, step: Size) -> Fact<V, Label> {
  if @status is :unset { self } else { Fact { ..self, origin: :step(step) } }
}

// Whether the key is unset with nobody to blame, as it is if it was never set.
pub fn Fact.is_unaccounted_for(self) -> Bool { @status is :unset and @history is :outside_branches }

// Whether the key was definitely set before the loop whose skip has this label, given this fact at
// the start of a pass. A later pass starts from what the body has done since, so it goes by the
// earlier one.
fn Fact.was_set_before(self, skipped: Label) -> Bool {
  @status is :definitely_set(_) or @history.spares(skipped)
}

// Returns the same status, from the same edit, with another history that bears it out.
internal fn Fact.with_history(take self, take history: History<Label>) -> Fact<V, Label> {
  proved require is_explained(@status, history) and history.has_true_cause()

  Fact { ..self, history }
}

// How a branch that touched a key left it. `position` is the branch's among those that finish.
type Outcome<V: Owned, Label: Key + Copy + Owned> { position: Size, fact: Fact<V, Label> }

// Edits are filed by key, so that a join doesn't look at a branch for a key that it left alone.
pub type Finished<K: Key + Copy + Owned, V: Copy + Owned, Label: Key + Copy + Owned> {
  pub readonly branches: List<Frozen<Branch<Label>>>,
  outcomes: Map<K, List<Outcome<V, Label>>>,
  // The whole map as it was at the fork, and as each finishing branch left it.
  pub readonly start: ProofOnly<Map<K, Fact<V, Label>>>,
  pub readonly ends: ProofOnly<List<End<K, V, Label>>>,
}
  claim @ends.size == @branches.size
  claim every _, outcomes in @outcomes { 1 <= outcomes.size <= @branches.size }
  // A key's outcomes and its status at the fork tell as much as looking at every branch would.
  claim every key: K {
    always_has(@ends, key)
      == ((every outcome in outcomes_of(@outcomes, key) {
        outcome.fact.status is :definitely_set(_)
      })
        and (outcomes_of(@outcomes, key).size == @ends.size
          or status_of(@start, key) is :definitely_set(_)))
  }
  claim every key: K {
    never_has(@ends, key)
      == ((every outcome in outcomes_of(@outcomes, key) { outcome.fact.status is :unset })
        and (outcomes_of(@outcomes, key).size == @ends.size or status_of(@start, key) is :unset))
  }
  claim every end in @ends {
    every key: K {
      if end.touched.has(key) {
        @outcomes.has(key)
      } else {
        identical(end.facts.get(key), @start.get(key))
      }
    }
  }
  claim every key: K {
    any_left_alone(@ends, key) == (outcomes_of(@outcomes, key).size < @ends.size)
  }
  claim every key: K {
    identical(touched_values(@ends, key), outcome_values(outcomes_of(@outcomes, key)))
  }
  claim every at, branch in @branches { @ends[at].is_of(branch) }
  claim every key: K { are_filed(outcomes_of(@outcomes, key), @ends, key) }
  claim every end in @ends { end.accounts_for_edits() }

pub fn status_of<K: Key, V: Copy + Owned, Label: Key + Copy + Owned>(
  facts: Map<K, Fact<V, Label>>,
  key: K,
) -> Status<V> {
  facts.get(key)?.status else :unset
}

pub fn fact_of<K: Key, V: Copy + Owned, Label: Key + Copy + Owned>(
  facts: Map<K, Fact<V, Label>>,
  key: K,
) -> Fact<V, Label> {
  facts.get(key) else Fact.unset(none)
}

pub fn Finished.new(start: ProofOnly<Map<K, Fact<V, Label>>>) -> Finished<K, V, Label> {
  Finished { branches: [], outcomes: Map(), start, ends: proof_only([]) }
}

pub fn Finished.is_empty(self) -> Bool { @branches.is_empty() }

pub fn Finished.touched_keys(self) -> List<K> { @outcomes.keys() }

// Returns the first of the branches that touched the key and may have left it missing.
pub fn Finished.first_without(self, key: K) -> Frozen<Branch<Label>>? {
  claim if result is some(first) {
    any at, branch in @branches { identical(branch, first) and @ends[at].touched.has(key) }
  }

  outcomes = try @outcomes.get(key)
  outcome = try outcomes.first_where(outcome => outcome.fact.status is not :definitely_set(_))
  @branches.get(outcome.position)
}

// This is `internal`, like the others here that have a `proved require`, since every program that
// imports the package would have to prove that again for a `pub` one.
//
// `end` has the whole map as the branch left it, and `touched` is the part that the branch touched.
internal fn Finished.add(
  edit self,
  take branch: Frozen<Branch<Label>>,
  take touched: Map<K, Fact<V, Label>>,
  end: ProofOnly<End<K, V, Label>>,
) {
  proved require are_changes(touched, @start, end.facts) and end.is_of(branch)
  proved require every key: K { end.touched.has(key) == touched.has(key) }
  proved require end.accounts_for_edits()
  claim identical(@start, old @start) and identical(@ends, old @ends + [end])
  claim every key: K {
    @has_touched(key) == ((old self).has_touched(key) or (old touched).has(key))
  }

  spec before = @outcomes
  add_outcomes(edit @outcomes, @branches.size, touched)
  prove every key: K { are_filed(outcomes_of(@outcomes, key), @ends + [end], key) } by {
    filing_goes_on(outcomes_of(before, key), outcomes_of(@outcomes, key), @ends, end, key)
  }

  @branches.push(branch)
  @ends = proof_only(@ends + [end])
}

fn add_outcomes<K: Key + Copy + Owned, V: Owned, Label: Key + Copy + Owned>(
  edit outcomes: Map<K, List<Outcome<V, Label>>>,
  position: Size,
  take touched: Map<K, Fact<V, Label>>,
) {
  claim every key: K {
    if (old touched).get(key) is some(fact) {
      outcomes.has(key)
        and identical(
          outcomes_of(outcomes, key),
          outcomes_of(old outcomes, key) + [Outcome { position, fact }],
        )
    } else {
      identical(outcomes.get(key), (old outcomes).get(key))
    }
  }

  for at, (key, fact) in take touched.into_list() {
    invariant every other: K {
      if (old touched).get(other) is some(added) and is_among_first(old touched, at, other) {
        outcomes.has(other)
          and identical(
            outcomes_of(outcomes, other),
            outcomes_of(old outcomes, other) + [Outcome { position, fact: added }],
          )
      } else {
        identical(outcomes.get(other), (old outcomes).get(other))
      }
    }

    outcomes.get_or_insert(key, []).push(Outcome { position, fact })
  }
}

pub Finished<K, V, Label> is Ways<K, V, Label> {
  fn list(self) -> Frozen<List<Frozen<Branch<Label>>>> { Frozen.of(@branches) }
  fn key_count(self) -> Size { @outcomes.size }
  fn key_at(self, at: Size) -> read K { @outcomes.key_at(at) }

  // Each branch that touched the key has its own outcome, and offers its own value.
  inline fn tally(self, at: Size, before: Fact<V, Label>) -> Tally<V, Label> {
    spec key = @outcomes.key_at(at)
    claim result.tells(@ends, key, is_pass: false)
    claim identical(result.values(), values_to_join(before.status, @ends, key))

    outcomes = @outcomes.value_at(at)
    proof filing_is_enough(outcomes, @ends, key)
    Tally {
      inherited: if outcomes.size < @branches.size { before } else { none },
      outcomes,
      distinct_edits: none,
      excused: outcomes.map(outcome => Span.at(outcome.position)),
    }
  }

  spec fn at_start(self) -> Map<K, Fact<V, Label>> { @start }
  spec fn at_ends(self) -> [End<K, V, Label>] { @ends }
  spec fn key_position(self, key: K) -> Int? { @outcomes.position(key) }
  spec fn offers_every_value(self) -> Bool { true }
}

// Whether any of the branches touched the key.
pub spec fn Finished.has_touched(self, key: K) -> Bool { @outcomes.has(key) }

spec fn outcomes_of<K: Key, V: Owned, Label: Key + Copy + Owned>(
  outcomes: Map<K, List<Outcome<V, Label>>>,
  key: K,
) -> [Outcome<V, Label>] {
  outcomes.get(key) else []
}

spec fn outcome_values<V: Copy + Owned, Label: Key + Copy + Owned>(
  outcomes: [Outcome<V, Label>],
) -> [V] {
  outcomes.flat_map(outcome => listed(outcome.fact.status.value()))
}

// Whether the branches that the history names bear out the status. Only a key that no branch has
// touched since it was last unset, if ever, can be missing with nobody to blame.
pub spec fn is_explained<V, Label: Key + Copy + Owned>(
  status: Status<V>,
  history: History<Label>,
) -> Bool {
  opaque
  match status {
    :definitely_set(_) => not history.names_any(:missing_in)
    :possibly_set(_) => history.names_any(:missing_in)
    :unset => not history.names_any(:set_by)
      and (history is :outside_branches or history.names_any(:missing_in))
  }
}

// Whether the key has a value, or else a history inside some branch.
pub spec fn is_accounted_for<K: Key, V: Copy + Owned, Label: Key + Copy + Owned>(
  facts: Map<K, Fact<V, Label>>,
  key: K,
) -> Bool {
  status_of(facts, key) is not :unset or history_of(facts, key) is not :outside_branches
}

pub spec fn history_of<K: Key, V: Owned, Label: Key + Copy + Owned>(
  facts: Map<K, Fact<V, Label>>,
  key: K,
) -> History<Label> {
  facts.get(key)?.history else :outside_branches
}
