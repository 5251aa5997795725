// A map that forks for each branch of a decision and rejoins the branches afterward, for a checker
// that has to know what's true after an if-else, whichever way it went.
//
// The map is always in one branch, which is the one that it reads and edits. `fork` enters the
// first branch of a decision, `next_branch` moves to another, and `join` leaves the last one.

pub module

import ./history { Branch, History, Join }
import ./status { either }
import ./undo_map { UndoMap }

pub type Status<V> = status.Status<V>
pub type Blame<Label: Owned> = history.Blame<Label>

// What's known about a key, and why.
type Fact<V: Owned, Label: Owned> { status: Status<V>, history: History<Label> }

// How a branch that touched a key left it.
type Outcome<V: Owned, Label: Owned> { branch_number: Size, fact: Fact<V, Label> }

// A decision that hasn't been joined yet.
type Fork<K: Key + Copy + Owned, V: Copy + Owned, Label: Key + Copy + Owned> {
  // The branch that the map is in.
  current: Frozen<Branch<Label>>,
  // Whether the fork is inside a dead branch, which makes all of its own branches dead.
  is_in_dead_branch: Bool,
  finished: List<Frozen<Branch<Label>>> = [],
  // This only has the keys that some finished branch touched.
  outcomes: Map<K, List<Outcome<V, Label>>> = Map(),
}

// A Label names a branch. It can be a text, a line number or a node's id.
pub type ForkMap<K: Key + Copy + Owned, V: Copy + Owned, Label: Key + Copy + Owned> {
  // It has a checkpoint for each open fork.
  known: UndoMap<K, Fact<V, Label>>,
  forks: List<Fork<K, V, Label>>,
  branch_count: Size,
  // Whether nothing that enters the current branch gets to its end.
  pub readonly is_dead: Bool,
}

pub fn ForkMap.new() -> ForkMap<K, V, Label> {
  ForkMap { known: UndoMap.new(), forks: [], branch_count: 0, is_dead: false }
}

// Returns what the current branch knows about a key.
pub fn ForkMap.get(self, key: K) -> Status<V> { @known.entries.get(key)?.status else :unset }

// Returns the branches that are responsible for a key's status, however deeply they were nested or
// long ago they were joined. An edit outside any fork has no branch to name.
pub fn ForkMap.blame(self, key: K) -> Blame<Label> { @fact(key).history.blame() }

// Returns the keys that are definitely or possibly set, in the order that they were first touched.
pub fn ForkMap.keys(self) -> List<K> {
  @known.entries.filter_map((key, fact) => if fact.status is :unset { none } else { key })
}

pub fn ForkMap.set(edit self, key: K, take value: V) {
  history: History<Label> = if @forks.last() is some(fork) {
    :set_in(fork.current)
  } else {
    :outside_branches
  }

  @known.put(key, Fact { status: :definitely_set(value), history })
}

pub fn ForkMap.unset(edit self, key: K) {
  history: History<Label> = if @forks.last() is some(fork) {
    :unset_in(fork.current)
  } else {
    :outside_branches
  }

  @known.put(key, Fact { status: :unset, history })
}

// Says that the current branch never finishes, as after a `return`. It can still be read, edited
// and forked, but none of that reaches its join. For a `break` or a `continue`, use `jump_to_join`.
pub fn ForkMap.mark_dead(edit self) { @is_dead = true }

// Says that the current branch goes straight to the join of a fork around it, as a `break` or a
// `continue` does. `depth` is what `depth()` returned in that fork. What's known here becomes one
// more of its branches, with this label, and the current branch is then dead.
pub fn ForkMap.jump_to_join(edit self, depth: Size, take label: Label) {
  require 1 <= depth <= @depth()

  if @is_dead { return }
  branch = @new_branch(label)
  @forks[depth - 1].add_finished(branch, @known.changes_since(depth - 1))
  @mark_dead()
}

// Returns the number of forks that haven't been joined yet.
pub fn ForkMap.depth(self) -> Size { @forks.size }

// Starts a decision, and enters its first branch.
pub fn ForkMap.fork(edit self, take label: Label) {
  current = @new_branch(label)
  @known.add_checkpoint()
  @forks.push(Fork { current, is_in_dead_branch: @is_dead })
}

// Ends the current branch, and enters another that starts from the map as it was at the fork.
pub fn ForkMap.next_branch(edit self, take label: Label) {
  require @depth() > 0

  var fork = @end_branch()
  fork.current = @new_branch(label)
  @known.add_checkpoint()
  @forks.push(fork)
}

// Ends the current branch, and joins those of its fork that finish. Returns the keys that they
// touched, which are the only ones that it examines. If none finishes, the keys are as they were
// before the fork, and the branch around it is dead.
//
// If a key has several values, `rule` combines them two at a time. The value from before the fork
// comes first, and only once, if any branch kept it. The others follow in their branches' order.
// If `rule` fails, the fork is over, and the map is as it was before the fork.
pub fn ForkMap.join<K, V, Label, E>(edit self, rule: fn(K, V, V) -> V fails E) -> ignorable List<K>
    fails E {
  require @depth() > 0

  fork = @end_branch()
  @store(@joined_facts(fork, rule))
  if fork.finished.is_empty() { @mark_dead() }
  fork.outcomes.keys()
}

// Ends a pass through a loop whose body is the innermost fork. The body may not run, so this joins
// it with an empty branch, which has the label `skipped`. Returns whether that changed any key's
// status or value. If not, another pass would find nothing new.
//
//     loop {
//       map.fork("loop body")
//       check(body, edit map)
//       if not map.join_pass("loop skipped", rule) { break }
//     }
//
// Such a loop ends as long as `rule` only widens a value, and can't widen it forever.
pub fn ForkMap.join_pass<K, V: Copy + Owned + Equal, Label, E>(
  edit self,
  take skipped: Label,
  rule: fn(K, V, V) -> V fails E,
) -> Bool fails E {
  require @depth() > 0

  @next_branch(skipped)
  fork = @end_branch()
  joined = @joined_facts(fork, rule)
  has_changed = joined.any((key, fact) => fact.status != @get(key))
  @store(joined)
  has_changed
}

fn ForkMap.fact(self, key: K) -> Fact<V, Label> {
  @known.entries.get(key) else Fact { status: :unset, history: :outside_branches }
}

fn ForkMap.new_branch(edit self, take label: Label) -> Frozen<Branch<Label>> {
  @branch_count += 1
  Frozen.of(Branch { number: @branch_count, label })
}

// Puts the map back as it was before the innermost fork, and returns that fork with the current
// branch added to it, unless that's dead.
fn ForkMap.end_branch(edit self) -> Fork<K, V, Label> {
  var fork = @forks.remove(@forks.size - 1)
  touched = @known.roll_back()
  if not @is_dead { fork.add_finished(fork.current, touched) }
  @is_dead = fork.is_in_dead_branch
  fork
}

fn Fork.add_finished(
  edit self,
  take branch: Frozen<Branch<Label>>,
  take touched: Map<K, Fact<V, Label>>,
) {
  for (key, fact) in take touched.into_list() {
    @outcomes.get_or_insert(key, []).push(Outcome { branch_number: branch.number, fact })
  }

  @finished.push(branch)
}

// Works out the keys that a fork's branches touched, from the map as it was before the fork. It
// stores nothing, since the rule may fail partway.
fn ForkMap.joined_facts<K, V, Label, E>(
  self,
  fork: Fork<K, V, Label>,
  rule: fn(K, V, V) -> V fails E,
) -> Map<K, Fact<V, Label>> fails E {
  branches = Frozen.of(fork.finished)
  var joined = Map<K, Fact<V, Label>>()
  for key, outcomes in fork.outcomes {
    inherited = if outcomes.size < fork.finished.size { some(@fact(key)) } else { none }
    joined[key] = Fact {
      status: join_statuses(key, inherited?.status, outcomes, rule),
      history: join_histories(branches, inherited, outcomes),
    }
  }

  joined
}

fn ForkMap.store(edit self, take facts: Map<K, Fact<V, Label>>) {
  for (key, fact) in take facts.into_list() { @known.put(key, fact) }
}

// `inherited` is the key's status from before the fork, if any finishing branch left it alone.
fn join_statuses<K, V: Copy + Owned, Label: Owned, E>(
  key: K,
  inherited: Status<V>?,
  outcomes: [Outcome<V, Label>],
  rule: fn(K, V, V) -> V fails E,
) -> Status<V> fails E {
  var joined = inherited
  for outcome in outcomes {
    joined = match take joined {
      some(earlier) => either(earlier, outcome.fact.status, (a, b) => rule(key, a, b))
      none => outcome.fact.status
    }
  }

  joined else panic("a key is only joined if a branch touched it")
}

fn join_histories<V: Owned, Label: Owned>(
  branches: Frozen<List<Frozen<Branch<Label>>>>,
  inherited: Fact<V, Label>?,
  outcomes: [Outcome<V, Label>],
) -> History<Label> {
  var sources = outcomes.map(outcome => outcome.fact.history)
  if inherited is some(fact) { sources.push(fact.history) }

  :joined(Frozen.of(Join {
    branches,
    touched_by: outcomes.map(outcome => outcome.branch_number),
    are_others_missing: inherited is some(fact) and fact.status is not :definitely_set(_),
    sources,
  }))
}
