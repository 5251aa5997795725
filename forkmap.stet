// A map that forks for each branch of a decision and rejoins the branches afterward, for a checker
// that has to know what's true after an if-else, whichever way it went.
//
// The map is always in one branch, which is the one that it reads and edits. `fork` enters the
// first branch of a decision, `next_branch` moves to another, and `join` leaves the last one.

pub module

import ./status { either }
import ./undo_map { UndoMap }

pub type Status<V> = status.Status<V>

// A decision that hasn't been joined yet.
type Fork<K: Key + Copy + Owned, V: Copy + Owned, Label: Key + Copy + Owned> {
  // The branch that the map is in.
  current: Label,
  // Whether the fork is inside a dead branch, which makes all of its own branches dead.
  is_in_dead_branch: Bool,
  finished: List<Label> = [],
  // For each key that a finished branch touched, how each branch that touched it left it.
  outcomes: Map<K, List<Status<V>>> = Map(),
}

// A Label names a branch. It can be a text, a line number or a node's id.
pub type ForkMap<K: Key + Copy + Owned, V: Copy + Owned, Label: Key + Copy + Owned> {
  // It has a checkpoint for each open fork.
  known: UndoMap<K, Status<V>>,
  forks: List<Fork<K, V, Label>>,
  // Whether nothing that enters the current branch gets to its end.
  pub readonly is_dead: Bool,
}

pub fn ForkMap.new() -> ForkMap<K, V, Label> {
  ForkMap { known: UndoMap.new(), forks: [], is_dead: false }
}

// Returns what the current branch knows about a key.
pub fn ForkMap.get(self, key: K) -> Status<V> { @known.entries.get(key) else :unset }

// Returns the keys that are definitely or possibly set, in the order that they were first touched.
pub fn ForkMap.keys(self) -> List<K> {
  @known.entries.filter_map((key, status) => if status is :unset { none } else { key })
}

pub fn ForkMap.set(edit self, key: K, take value: V) { @known.put(key, :definitely_set(value)) }

pub fn ForkMap.unset(edit self, key: K) { @known.put(key, :unset) }

// Says that the current branch never finishes, as after a `return`. It can still be read, edited
// and forked, but none of that reaches its join.
pub fn ForkMap.mark_dead(edit self) { @is_dead = true }

// Returns the number of forks that haven't been joined yet.
pub fn ForkMap.depth(self) -> Size { @forks.size }

// Starts a decision, and enters its first branch.
pub fn ForkMap.fork(edit self, take label: Label) {
  @known.add_checkpoint()
  @forks.push(Fork { current: label, is_in_dead_branch: @is_dead })
}

// Ends the current branch, and enters another that starts from the map as it was at the fork.
pub fn ForkMap.next_branch(edit self, take label: Label) {
  require @depth() > 0

  var fork = @end_branch()
  fork.current = label
  @known.add_checkpoint()
  @forks.push(fork)
}

// Ends the current branch, and joins those of its fork that finish. Returns the keys that they
// touched, which are the only ones that it examines. If none finishes, the keys are as they were
// before the fork, and the branch around it is dead.
//
// If a key has several values, `rule` combines them two at a time. The value from before the fork
// comes first, and only once, if any branch kept it. The others follow in their branches' order.
// If `rule` fails, the fork is over, and the map is as it was before the fork.
pub fn ForkMap.join<K, V, Label, E>(edit self, rule: fn(K, V, V) -> V fails E) -> ignorable List<K>
    fails E {
  require @depth() > 0

  fork = @end_branch()

  // Nothing is stored until the rule can no longer fail.
  var joined = Map<K, Status<V>>()
  for key, outcomes in fork.outcomes {
    inherited = if outcomes.size < fork.finished.size { some(@get(key)) } else { none }
    joined[key] = join_key(key, inherited, outcomes, rule)
  }

  for (key, status) in take joined.into_list() { @known.put(key, status) }
  if fork.finished.is_empty() { @mark_dead() }
  fork.outcomes.keys()
}

// Puts the map back as it was before the innermost fork, and returns that fork with the current
// branch added to it, unless that's dead.
fn ForkMap.end_branch(edit self) -> Fork<K, V, Label> {
  var fork = @forks.remove(@forks.size - 1)
  touched = @known.roll_back()
  if not @is_dead {
    for (key, status) in take touched.into_list() {
      fork.outcomes.get_or_insert(key, []).push(status)
    }

    fork.finished.push(fork.current)
  }

  @is_dead = fork.is_in_dead_branch
  fork
}

// `inherited` is the key's status from before the fork, if any finishing branch left it alone.
fn join_key<K, V: Copy + Owned, E>(
  key: K,
  inherited: Status<V>?,
  outcomes: [Status<V>],
  rule: fn(K, V, V) -> V fails E,
) -> Status<V> fails E {
  var joined = inherited
  for outcome in outcomes {
    joined = match take joined {
      some(earlier) => either(earlier, outcome, (a, b) => rule(key, a, b))
      none => outcome
    }
  }

  joined else panic("a key is only joined if a branch touched it")
}
