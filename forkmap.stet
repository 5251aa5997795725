// A map that forks for each branch of a decision and rejoins the branches afterward, for a checker
// that has to know what's true after an if-else, whichever way it went.
//
// The map is always in one branch, which is the one that it reads and edits. `fork` enters the
// first branch of a decision, `next_branch` moves to another, and `join` leaves the last one.
// loops.stet has the call that ends a loop's pass, and blocks.stet has those for guarded blocks.

pub module

part blocks, block_specs, loops, loop_specs

import ./copy_log { CopyLog }
import ./counts { count_up }
import ./ends {
  End, are_made_from, has_joined_blame, has_joined_value, is_join_of, is_made_from,
  has_blame_without_skip, keeps_lone_value, was_set_before,
}
import ./finished { Fact, Finished, Points, Ways, fact_of, history_of, is_accounted_for, status_of }
import ./growth { Growth }
import ./history { Branch, Carried, History, Role, answerable, labels }
import ./join_log { JoinLog }
import ./runs { Pass, Run }
import ./status
import ./undo_map { UndoMap, are_changes, is_among_first }

pub type Status<V> = status.Status<V>
pub type Blame<Label: Owned> = history.Blame<Label>

// A decision that hasn't been joined yet.
type Fork<K: Key + Copy + Owned, V: Copy + Owned, Label: Key + Copy + Owned> {
  // The branch that the map is in.
  current: Frozen<Branch<Label>>,
  // The number of its first branch.
  first_step: Size,
  // Whether `next_branch` has been called for it. A jump to its join doesn't count.
  has_second_branch: Bool,
  // Whether the fork is inside a dead branch, which makes all of its own branches dead.
  is_in_dead_branch: Bool,
  // Whether its branches are the parts of a block.
  is_block: Bool,
  finished: Finished<K, V, Label>,
}

// A Label names a branch. It can be a text, a line number or a node's id.
pub type ForkMap<K: Key + Copy + Owned, V: Copy + Owned, Label: Key + Copy + Owned> {
  // It has a checkpoint for each open fork.
  known: UndoMap<K, Fact<V, Label>>,
  forks: List<Fork<K, V, Label>>,
  // The open blocks, from the outermost in. Each has one of the forks.
  blocks: List<Block<K, V, Label>>,
  // Counts the branches that have been entered and the edits that have been made, to number them.
  step_count: Size,
  join_log: JoinLog<K, V, Label>,
  copies: CopyLog<K, Label>,
  // For each depth, the latest run of passes there that asked for another.
  runs: Map<Size, Run<Label>>,
  // Whether nothing that enters the current branch gets to its end.
  pub readonly is_dead: Bool,
}
  claim @forks.size == @known.depth()
  claim every level, fork in @forks {
    every key: K {
      identical(fork.finished.start.get(key), @known.saved[level].get(key))
    }
  }
  claim @join_log.covers(@known.entries)
  claim every fork in @forks { fork.is_covered_by(@join_log) }
  // Once a branch has touched a key, it can't be unset with nobody to blame until that one ends.
  claim every inner in 0..=@forks.size {
    every level in 0..inner {
      every key: K {
        if @known.was_put(level, key) { is_accounted_for(@known.version(inner), key) }
      }
    }
  }
  claim every block in @blocks {
    @known.is_followed_by(block.failures.watch)
      and block.depth <= @forks.size
      and @forks[block.depth - 1].is_block
  }
  claim every block in @blocks { block.is_covered_by(@join_log) }
  claim are_nested(@blocks)
  claim @copies.ends_by(@step_count)

pub fn ForkMap.new() -> ForkMap<K, V, Label> {
  claim result.depth() == 0 and not result.is_dead
  claim every key: K { result.get(key) is :unset }

  ForkMap {
    known: UndoMap.new(),
    forks: [],
    blocks: [],
    step_count: 0,
    join_log: JoinLog.new(),
    copies: CopyLog.new(),
    runs: Map(),
    is_dead: false,
  }
}

// Returns what the current branch knows about a key.
pub fn ForkMap.get(self, key: K) -> Status<V> { status_of(@known.entries, key) }

// Returns the branches that are responsible for a key's status, however deeply they were nested or
// long ago they were joined. An edit outside any fork has no branch to name. This takes time for
// every join that the key has been through since it was last set or unset, and for a copy, its
// source's.
pub fn ForkMap.blame(self, key: K) -> Blame<Label> {
  claim every role: Role {
    every label: Label {
      labels(result, role).has(label) == @history(key).names(role, label)
    }
  }

  // The blame never contradicts the status, and a key that's only possibly set always has some.
  claim match @get(key) {
    :definitely_set(_) => result.missing_in.is_empty()
    :possibly_set(_) => not result.missing_in.is_empty()
    :unset => result.set_by.is_empty()
  }

  fact_of(@known.entries, key).history.blame(proof_only(@join_log.histories))
}

// Returns the keys that are definitely or possibly set, in the order that this branch and those
// around it first touched them. A join touches its keys in the order that it returns them.
pub fn ForkMap.keys(self) -> List<K> {
  claim every key: K { result.has(key) == (@get(key) is not :unset) }

  @known.entries.filter_map((key, fact) => if fact.status is :unset { none } else { key })
}

pub fn ForkMap.set(edit self, key: K, take value: V) {
  claim identical(@get(key), Status.definitely_set(old value))
  claim @blames_only_this_branch(key, :set_by)
  claim @only_touched(key, old self)

  step = @next_step()
  @known.put(key, Fact.set(value, @forks.last()?.current, step))
}

pub fn ForkMap.unset(edit self, key: K) {
  claim @get(key) is :unset
  claim @blames_only_this_branch(key, :missing_in)
  claim @only_touched(key, old self)

  @known.put(key, Fact.unset(@forks.last()?.current))
}

// Gives `target` the status, value and blame that `source` has now. That touches only `target`, and
// does nothing if they're the same key. If `source` is unset with nobody to blame, this is the same
// as unsetting `target`, so that a later join has a branch to name.
pub fn ForkMap.copy_key(edit self, source: K, target: K) {
  claim identical(@get(target), (old self).get(source))
  claim if source == target { identical(self, old self) } else { @only_touched(target, old self) }

  // Whoever is blamed for the source is blamed for the target, in the same way.
  claim every role: Role {
    every label: Label {
      if (old self).history(source).names(role, label) { @history(target).names(role, label) }
    }
  }

  // Nobody else is, unless the target would be missing with nobody to blame.
  claim if source != target {
    if (old self).get(source) is :unset and not (old self).history(source).names_any(:missing_in) {
      @blames_only_this_branch(target, :missing_in)
    } else {
      @history(target).names_same((old self).history(source))
    }
  }

  // The target hasn't been through its source's loop, so skipping that may still be blamed for it.
  claim every label: Label { source == target or not @history(target).spares(label) }

  if source == target { return }
  fact = fact_of(@known.entries, source)
  step = @next_step()
  if @depth() > 0 and not @is_dead { @copies.add(source, target, fact.history, step) }
  if fact.is_unaccounted_for() { return @unset(target) }
  copied = @forget_spared_skip(fact.copied(step))
  prove copied.status is not :unset or copied.history is not :outside_branches
  @known.put(target, copied)
}

// Says that the current branch never finishes, as after a `return`. It can still be read, edited
// and forked, but none of that reaches its join. For a `break` or a `continue`, use `jump_to_join`.
pub fn ForkMap.mark_dead(edit self) {
  claim identical(self, ForkMap { ..old self, is_dead: true })

  @is_dead = true
}

// Says that the current branch goes straight to the join of a fork around it, as a `break` or a
// `continue` does. `depth` is what `depth()` returned in that fork. What's known here becomes one
// more of its branches, with this label, and the current branch is then dead. This copies
// every key that has been touched on the way from that fork to here. If a cleanup lies between, the
// jump waits for it, and arrives when that walk of it ends.
pub fn ForkMap.jump_to_join(edit self, depth: Size, take label: Label) {
  require @is_fork(depth)
  claim @is_dead and identical(@known, old @known)
  claim if old @is_dead { identical(self, old self) }
  claim if not old @is_dead { @has_jumped(depth, old label, none, old self) }

  // It touches nothing that the branches on its way hadn't.
  claim @touches_nothing_new(old self)

  if not @is_dead { @send_jump(depth, @new_branch(label)) }
}

// Returns the number of forks and blocks that are open.
pub fn ForkMap.depth(self) -> Size { @forks.size }

// Returns whether there's an open fork at this depth, and not a block.
pub fn ForkMap.is_fork(self, depth: Size) -> Bool {
  1 <= depth <= @depth() and not @forks[depth - 1].is_block
}

// Starts a decision, and enters its first branch.
pub fn ForkMap.fork(edit self, take label: Label) {
  claim @depth() == (old self).depth() + 1 and @keeps_forks(@depth() - 1, old self)
  claim @is_at_fork() and every key: K { identical(@get(key), (old self).get(key)) }
  claim every key: K { identical(@history(key), (old self).history(key)) }
  claim identical(@innermost().current.label, old label)
  claim @is_dead == old @is_dead and @innermost().is_in_dead_branch == @is_dead
  claim @innermost().finished.ends.is_empty() and every key: K { not @will_join(key) }
  claim @is_fork(@depth()) and identical(@blocks, old @blocks)
  claim every key: K { not @has_copied(key) }

  current = @new_branch(label)
  @known.add_checkpoint()
  @forks.push(Fork {
    current,
    first_step: @step_count,
    has_second_branch: false,
    is_in_dead_branch: @is_dead,
    is_block: false,
    finished: Finished.new(proof_only(@known.entries)),
  })
}

// Ends the current branch, and enters another that starts from the map as it was at the fork.
pub fn ForkMap.next_branch(edit self, take label: Label) {
  require @is_fork(@depth())
  claim @depth() == (old self).depth() and @keeps_forks(@depth() - 1, old self)

  // The new branch sees nothing that the others did.
  claim @is_at_fork() and every key: K { identical(@get(key), (old self).at_fork(key)) }
  claim every key: K { identical(@history(key), (old self).history_at_fork(key)) }
  claim identical(@innermost().current.label, old label)
  claim @is_dead == (old self).innermost().is_in_dead_branch
    and @innermost().is_in_dead_branch == @is_dead
  claim identical(@innermost().finished.ends, (old self).finishing())
  claim every key: K { @will_join(key) == (old self).will_join(key) }
  claim @is_fork(@depth()) and identical(@blocks, old @blocks)

  // A dead branch leaves nothing for the join.
  claim if old @is_dead {
    identical(@innermost().finished, (old self).innermost().finished)
  }

  @move_to(@new_branch(label))
  @forks[@forks.size - 1].has_second_branch = true
}

// Ends the current branch, and joins those of its fork that finish. Returns the keys that they
// touched, which are the only ones that it examines. If none finishes, the keys are as they were
// before the fork, and the branch around it is dead.
//
// If a key has several values, `rule` combines them two at a time. The value from before the fork
// comes first, and only once, if any branch kept it. The others follow in the order that their
// branches ended. If `rule` fails, the fork is over, and the keys are as they were before it. A
// branch that had jumped to an outer fork still arrives at that fork's join.
pub fn ForkMap.join<K, V, Label, E>(edit self, rule: fn(K, V, V) -> V fails E) -> ignorable List<K>
    fails E {
  require @is_fork(@depth())
  spec finishing = (old self).finishing()
  claim @depth() == (old self).depth() - 1 and @keeps_forks(@depth(), old self)
  claim identical(@blocks, old @blocks)

  // A key is definitely set, or unset, exactly when it is in every finishing branch.
  claim if succeeds and not finishing.is_empty() {
    every key: K { is_join_of(@get(key), finishing, key) }
  }

  // A touched key's value is what the rule makes of the finishing branches' values, and no others.
  claim if succeeds {
    every key: K {
      if (old self).will_join(key) {
        has_joined_value(@get(key), (old self).at_fork(key), finishing, key, rule)
      }
    }
  }

  // This holds even for a rule that has effects, which the claim above leaves out.
  claim if succeeds {
    every key: K {
      if (old self).will_join(key) {
        keeps_lone_value(@get(key), (old self).at_fork(key), finishing, key)
      }
    }
  }

  // If just one branch finishes, every key is as that branch left it.
  claim if succeeds and finishing.size == 1 {
    every key: K { identical(@get(key), status_of(finishing[0].facts, key)) }
  }

  claim every key: K {
    if fails or not (old self).will_join(key) { identical(@get(key), (old self).at_fork(key)) }
  }

  // Only the finishing branches have a say in who's blamed.
  claim every key: K {
    if fails or not (old self).will_join(key) {
      identical(@history(key), (old self).history_at_fork(key))
    } else {
      has_joined_blame(@history(key), finishing, key, is_pass: false)
    }
  }

  claim if succeeds {
    every key: K { result.has(key) == (old self).will_join(key) }
  }

  claim @is_dead
    == ((old self).innermost().is_in_dead_branch or (succeeds and finishing.is_empty()))

  // The branch around the fork has now touched the keys that were joined.
  claim every key: K {
    if @depth() > 0 {
      @has_touched(key)
        == ((old self).known.was_put(@depth() - 1, key) or (succeeds and (old self).will_join(key)))
    }
  }

  fork = @end_branch()
  joined = fork.finished.join(@join_log, @known.entries, rule, is_pass: false)
  @put_joined(joined, proof_only(fork.finished.ends))
  if fork.finished.is_empty() { @mark_dead() }
  fork.finished.touched_keys()
}

fn ForkMap.new_branch(
  edit self,
  take label: Label,
  take carried: Frozen<Carried<Label>>? = none,
) -> Frozen<Branch<Label>> {
  Frozen.of(Branch { number: @next_step(), label, carried })
}

fn ForkMap.next_step(edit self) -> Size {
  @step_count = count_up(@step_count)
  @step_count
}

// Sends the map to the fork at this depth, or to the first cleanup on the way there.
fn ForkMap.send_jump(edit self, depth: Size, take branch: Frozen<Branch<Label>>) {
  proved require 1 <= depth <= @depth()
  claim @is_dead and identical(@known, old @known) and identical(@join_log, old @join_log)
  claim @has_jumped(depth, (old branch).label, (old branch).carried, old self)
  claim @touches_nothing_new(old self)

  if jump_holder(@blocks, depth) is some(at) {
    @hold_jump(at, depth, branch)
  } else {
    spec end = @end_since(depth - 1, branch)
    @forks[depth - 1].finished.add(branch, @known.changes_since(depth - 1), proof_only(end))
  }

  @mark_dead()
}

// Adds the current branch to its fork, unless it's dead, and enters this one in its place.
fn ForkMap.move_to(edit self, take branch: Frozen<Branch<Label>>) {
  proved require @depth() > 0
  claim @touches_nothing_new(old self)
  claim @depth() == (old self).depth() and @keeps_forks(@depth() - 1, old self)
  claim identical(@innermost(), Fork {
    ..(old self).innermost(),
    current: old branch,
    finished: @innermost().finished,
  })

  claim identical(@innermost().finished.start, (old self).innermost().finished.start)
  claim identical(@innermost().finished.ends, (old self).finishing())
  claim every key: K {
    @innermost().finished.has_touched(key) == (old self).will_join(key)
  }

  claim if old @is_dead {
    identical(@innermost().finished, (old self).innermost().finished)
  }

  claim @is_dead == @innermost().is_in_dead_branch
  claim every key: K {
    identical(@known.entries.get(key), @innermost().finished.start.get(key))
  }

  claim every level in 0..@depth() {
    every key: K {
      @known.was_put(level, key) == (level < @depth() - 1 and (old self).known.was_put(level, key))
    }
  }

  claim identical(@blocks, old @blocks) and @keeps_records(old self)

  spec end = @current_end()
  touched = @known.restart()
  edit fork = @forks[@forks.size - 1]
  ended = replace(edit fork.current, branch)
  if not @is_dead { fork.finished.add(ended, touched, proof_only(end)) }
  @is_dead = fork.is_in_dead_branch
}

// Puts the map back as it was before the innermost fork, and returns that fork with the current
// branch added to it, unless that's dead.
fn ForkMap.end_branch(edit self) -> Fork<K, V, Label> {
  require @depth() > 0
  proved require every block in @blocks { block.depth < @depth() }
  claim identical(result.finished.ends, (old self).finishing())
  claim @has_left_fork(result, old self)

  spec end = @current_end()
  var fork = @forks.remove(@forks.size - 1)
  touched = @known.roll_back()
  if not @is_dead { fork.finished.add(fork.current, touched, proof_only(end)) }
  @is_dead = fork.is_in_dead_branch
  fork
}

// Puts what came of joining these branches into the branch around them.
fn ForkMap.put_joined(
  edit self,
  take joined: Map<K, Fact<V, Label>>,
  ends: ProofOnly<List<End<K, V, Label>>>,
) {
  proved require every end in ends { @join_log.covers(end.facts) }
  proved require are_made_from(joined, @join_log.count, ends)
  claim are_changes(old joined, old @known.entries, @known.entries)
  claim identical(@forks, old @forks) and @is_dead == old @is_dead
  claim identical(@blocks, old @blocks) and identical(@copies, old @copies)
  claim every level in 0..@depth() {
    every key: K {
      @known.was_put(level, key)
        == ((old self).known.was_put(level, key)
          or (level == @depth() - 1 and (old joined).has(key)))
    }
  }

  prove every key, fact in joined { fact.history is :joined(_) } by {
    spec number = @join_log.count + (joined.position(key) else 0)
    unfold is_made_from(fact.history, @join_log.count, number, ends, key)
  }

  @record_join(joined, ends)
  @known.put_all(joined)
}

// Gives what came of joining these branches its numbers.
fn ForkMap.record_join(
  edit self,
  joined: Map<K, Fact<V, Label>>,
  ends: ProofOnly<List<End<K, V, Label>>>,
) {
  proved require every end in ends { @join_log.covers(end.facts) }
  proved require are_made_from(joined, @join_log.count, ends)
  claim identical(self, ForkMap { ..old self, join_log: @join_log })
  claim @join_log.covers(joined) and @join_log.extends(old @join_log)

  @join_log.add(joined, ends)
}

// The claims above are written in terms of these definitions, which are never compiled.

spec fn ForkMap.innermost(self) -> Fork<K, V, Label> {
  require @depth() > 0

  @forks[@depth() - 1]
}

// A key's status when the innermost fork was made.
pub spec fn ForkMap.at_fork(self, key: K) -> Status<V> {
  if @depth() > 0 { status_of(@innermost().finished.start, key) } else { :unset }
}

// What `blame` reads for a key.
spec fn ForkMap.history(self, key: K) -> History<Label> { history_of(@known.entries, key) }

spec fn ForkMap.history_at_fork(self, key: K) -> History<Label> {
  if @depth() > 0 { history_of(@innermost().finished.start, key) } else { :outside_branches }
}

// Whether the key's history names the current branch in this role, and nothing else.
spec fn ForkMap.blames_only_this_branch(self, key: K, role: Role) -> Bool {
  every other: Role {
    every label: Label {
      @history(key).names(other, label)
        == (other == role and @depth() > 0 and label == @innermost().current.label)
    }
  }
}

// How the current branch would leave the map, if it ended now.
spec fn ForkMap.current_end(self) -> End<K, V, Label> {
  require @depth() > 0

  End {
    label: @innermost().current.label,
    carried: @innermost().current.carried,
    facts: @known.entries,
    touched: @known.keys_put(@depth() - 1),
  }
}

// How a jump or a failure point would leave the map, for the fork or block at this level.
spec fn ForkMap.end_since(self, level: Int, branch: Frozen<Branch<Label>>) -> End<K, V, Label> {
  End {
    label: branch.label,
    carried: branch.carried,
    facts: @known.entries,
    touched: @known.keys_put_since(level),
  }
}

// How each finishing branch would leave the map, if the innermost fork were joined now.
spec fn ForkMap.finishing(self) -> [End<K, V, Label>] {
  if @depth() == 0 { return [] }
  if @is_dead { @innermost().finished.ends } else { @innermost().finished.ends + [@current_end()] }
}

// Whether the current branch has touched the key, itself or through a join inside it.
spec fn ForkMap.has_touched(self, key: K) -> Bool { @known.was_put(@depth() - 1, key) }

// Whether a finishing branch of the innermost fork has touched the key.
pub spec fn ForkMap.will_join(self, key: K) -> Bool {
  @depth() > 0 and (@innermost().finished.has_touched(key) or (not @is_dead and @has_touched(key)))
}

// Whether no branch has touched the key in any open fork or block but the outermost `count`.
pub spec fn ForkMap.is_untouched_inside(self, count: Int, key: K) -> Bool {
  (every level, fork in @forks {
    level < count or not (fork.finished.has_touched(key) or @known.was_put(level, key))
  }) and every block in @blocks { block.is_untouched_inside(count, key) }
}

// Whether each key that `before` had left untouched inside a fork or a block still is.
pub spec fn ForkMap.touches_nothing_new(self, before: ForkMap<K, V, Label>) -> Bool {
  every count: Size {
    every key: K {
      if before.is_untouched_inside(count, key) { @is_untouched_inside(count, key) }
    }
  }
}

// Whether the current branch has done nothing yet.
spec fn ForkMap.is_at_fork(self) -> Bool {
  every key: K {
    identical(@get(key), @at_fork(key))
      and identical(@history(key), @history_at_fork(key))
      and not @has_touched(key)
  }
}

// Whether the outermost `count` forks are as they were.
pub spec fn ForkMap.keeps_forks(self, count: Int, before: ForkMap<K, V, Label>) -> Bool {
  0 <= count <= min(@depth(), before.depth())
    and every level in 0..count { identical(@forks[level], before.forks[level]) }
}

// Whether the only change to the forks and blocks is a jump to the fork at this depth. It waits at
// the first cleanup on its way, if any, and otherwise it's one more of that fork's branches.
spec fn ForkMap.has_jumped(
  self,
  depth: Size,
  label: Label,
  carried: Frozen<Carried<Label>>?,
  before: ForkMap<K, V, Label>,
) -> Bool {
  if not (1 <= depth <= @depth() and @depth() == before.depth()) { return false }
  target = @forks[depth - 1]
  have_jump(@blocks, before.blocks, depth, @known.entries)
    and (every level, fork in @forks { level == depth - 1 or identical(fork, before.forks[level]) })
    and identical(target, Fork { ..before.forks[depth - 1], finished: target.finished })
    and if has_cleanup_inside(before.blocks, depth) {
      identical(@forks, before.forks)
    } else {
      target.finished.ends.last() is some(end)
        and identical(target.finished.ends, before.forks[depth - 1].finished.ends + [end])
        and identical(end.label, label)
        and identical(end.carried, carried)
        and identical(end.facts, @known.entries)
        and every key: K { end.touched.has(key) == @known.was_put_since(depth - 1, key) }
    }
}

// Whether the map is back as it was before the innermost fork of `before`, and `fork` is that one,
// ready to be joined.
spec fn ForkMap.has_left_fork(self, fork: Fork<K, V, Label>, before: ForkMap<K, V, Label>) -> Bool {
  @depth() == before.depth() - 1
    and @keeps_forks(@depth(), before)
    and @touches_nothing_new(before)
    and identical(@blocks, before.blocks)
    and identical(@copies, before.copies)
    and @is_dead == fork.is_in_dead_branch
    and identical(fork, Fork { ..before.innermost(), finished: fork.finished })
    and identical(fork.finished.start, before.innermost().finished.start)
    and fork.is_covered_by(@join_log)
    and (every key: K {
      identical(@known.entries.get(key), fork.finished.start.get(key))
    })
    and (every key: K { fork.finished.has_touched(key) == before.will_join(key) })
    and every level in 0..@depth() {
      every key: K {
        @known.was_put(level, key) == before.known.was_put(level, key)
      }
    }
}

// Whether the only difference from `before` is that the current branch has touched this key.
spec fn ForkMap.only_touched(self, key: K, before: ForkMap<K, V, Label>) -> Bool {
  identical(@forks, before.forks)
    and identical(@blocks, before.blocks)
    and @is_dead == before.is_dead
    and (@depth() == 0 or @has_touched(key))
    and every other: K {
      other == key
        or (identical(@get(other), before.get(other))
          and identical(@history(other), before.history(other))
          and @has_touched(other) == before.has_touched(other))
    }
}

spec fn Fork.is_covered_by(self, join_log: JoinLog<K, V, Label>) -> Bool {
  join_log.covers(@finished.start) and every end in @finished.ends { join_log.covers(end.facts) }
}
