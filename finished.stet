// Collects the branches of one fork that finish, and joins them.

import ./history { Branch, History, Join }
import ./status { Status, either }

// What's known about a key, and why.
pub data Fact<V: Owned, Label: Owned> { status: Status<V>, history: History<Label> }

// How a branch that touched a key left it.
type Outcome<V: Owned, Label: Owned> { branch_number: Size, fact: Fact<V, Label> }

// Edits are filed by key, so that a join doesn't look at a branch for a key that it left alone.
pub type Finished<K: Key + Copy + Owned, V: Copy + Owned, Label: Copy + Owned> {
  branches: List<Frozen<Branch<Label>>>,
  outcomes: Map<K, List<Outcome<V, Label>>>,
}

pub fn status_of<K: Key, V: Copy + Owned, Label: Owned>(
  facts: Map<K, Fact<V, Label>>,
  key: K,
) -> Status<V> {
  facts.get(key)?.status else :unset
}

pub fn fact_of<K: Key, V: Copy + Owned, Label: Copy + Owned>(
  facts: Map<K, Fact<V, Label>>,
  key: K,
) -> Fact<V, Label> {
  facts.get(key) else Fact { status: :unset, history: :outside_branches }
}

pub fn Finished.new() -> Finished<K, V, Label> { Finished { branches: [], outcomes: Map() } }

pub fn Finished.is_empty(self) -> Bool { @branches.is_empty() }

pub fn Finished.touched_keys(self) -> List<K> { @outcomes.keys() }

// `touched` has the keys that the branch touched, as it left them.
pub fn Finished.add(
  edit self,
  take branch: Frozen<Branch<Label>>,
  take touched: Map<K, Fact<V, Label>>,
) {
  for (key, fact) in take touched.into_list() {
    @outcomes.get_or_insert(key, []).push(Outcome { branch_number: branch.number, fact })
  }

  @branches.push(branch)
}

// Returns what the touched keys come out as. `at_fork` is what the branches started from.
pub fn Finished.join<K, V, Label, E>(
  self,
  at_fork: Map<K, Fact<V, Label>>,
  rule: fn(K, V, V) -> V fails E,
) -> Map<K, Fact<V, Label>> fails E {
  branches = Frozen.of(@branches)
  var joined = Map<K, Fact<V, Label>>()
  for key, outcomes in @outcomes {
    inherited = if outcomes.size < @branches.size { some(fact_of(at_fork, key)) } else { none }
    joined[key] = Fact {
      status: join_statuses(key, inherited?.status, outcomes, rule),
      history: join_histories(branches, inherited, outcomes),
    }
  }

  joined
}

// `inherited` is the key's status from before the fork, if any finishing branch left it alone.
fn join_statuses<K, V: Copy + Owned, Label: Owned, E>(
  key: K,
  inherited: Status<V>?,
  outcomes: [Outcome<V, Label>],
  rule: fn(K, V, V) -> V fails E,
) -> Status<V> fails E {
  var joined = inherited
  for outcome in outcomes {
    joined = match take joined {
      some(earlier) => either(earlier, outcome.fact.status, (a, b) => rule(key, a, b))
      none => outcome.fact.status
    }
  }

  joined else panic("a key is only joined if a branch touched it")
}

fn join_histories<V: Owned, Label: Owned>(
  branches: Frozen<List<Frozen<Branch<Label>>>>,
  inherited: Fact<V, Label>?,
  outcomes: [Outcome<V, Label>],
) -> History<Label> {
  var sources = outcomes.map(outcome => outcome.fact.history)
  if inherited is some(fact) { sources.push(fact.history) }

  :joined(Frozen.of(Join {
    branches,
    touched_by: outcomes.map(outcome => outcome.branch_number),
    are_others_missing: inherited is some(fact) and fact.status is not :definitely_set(_),
    sources,
  }))
}
