// Laws that are about several calls, or about the caller's rule. Users can't import this file.
import ./counts { count_up }
import ./forkmap { ForkMap, Status }

type Numbers = ForkMap<Int, Int, Int>

// Stands for any rule, since a proof has to allow for every answer that a port may give.
pub port Rule {
  combine(key: Int, a: Int, b: Int) -> Int?
}

pub data Refused {}

fn any_rule(key: Int, a: Int, b: Int) -> Int { Rule.combine(key, a, b) else fail Refused {} }

// The rule is only called for a key that a finishing branch touched.
pub fn join_by_any_rule(edit map: Numbers) {
  require map.is_fork(map.depth())
  claim before Rule.combine(key, _, _) { (old map).will_join(key) }

  map.join((key, a, b) => any_rule(key, a, b))
}

pub fn join_pass_by_any_rule(edit map: Numbers, skipped: Int) -> Bool {
  require map.is_fork(map.depth())
  claim if succeeds and not any key: Int { (old map).has_copied(key) } {
    result == any key: Int { map.get(key) != (old map).at_fork(key) }
  }

  claim before Rule.combine(key, _, _) { (old map).will_join(key) }

  map.join_pass(skipped, (key, a, b) => any_rule(key, a, b))
}

// A block's joins only call it for a key that one of the ways through the block touched.
pub fn next_handler_by_any_rule(edit map: Numbers, label: Int) {
  require map.can_start_handler()
  claim map.stays_inside(old map) and map.touches_nothing_new(old map)
  claim before Rule.combine(key, _, _) { (old map).block_will_join(key) }

  map.next_handler(label, (key, a, b) => any_rule(key, a, b))
}

pub fn next_cleanup_by_any_rule(edit map: Numbers, label: Int) -> Bool {
  require map.can_start_cleanup()
  claim map.stays_inside(old map) and map.touches_nothing_new(old map)
  claim before Rule.combine(key, _, _) { (old map).block_will_join(key) }

  map.next_cleanup(label, (key, a, b) => any_rule(key, a, b))
}

pub fn end_block_by_any_rule(edit map: Numbers) {
  require map.can_end_block()
  claim map.stays_inside(old map) and map.touches_nothing_new(old map)
  claim before Rule.combine(key, _, _) { (old map).will_join(key) }

  map.end_block((key, a, b) => any_rule(key, a, b))
}

// The claims about what the rule makes of a key's values leave out a rule that uses a port. These
// two calls have them proved for any rule that has no effects, given as a table of its answers.
pub type Answers = Map<(Int, Int, Int), Int>

pub fn join_by_table(edit map: Numbers, answers: Answers) {
  require map.is_fork(map.depth())

  map.join((key, a, b) => answers.get((key, a, b)) else fail Refused {})
}

pub fn join_pass_by_table(edit map: Numbers, skipped: Int, answers: Answers) -> Bool {
  require map.is_fork(map.depth())

  map.join_pass(skipped, (key, a, b) => answers.get((key, a, b)) else fail Refused {})
}

pub type Step =
  | set(Int, Int)
  | unset(Int)
  | copy_key(Int, Int)
  | mark_dead
  | fork
  | next_branch
  | jump(Size)
  | join
  | join_pass
  | begin_block(Bool, Bool)
  | may_fail
  | must_fail
  | next_handler
  | next_cleanup
  | end_block

// Takes the step, unless that would leave the branch whose depth is `floor`.
fn take_step(edit map: Numbers, floor: Size, label: Int, step: Step) {
  proved require floor <= map.depth() and map.jumps_stay_inside(floor)
  claim map.keeps_forks(floor, old map) and map.jumps_stay_inside(floor)
  claim every key: Int {
    if (old map).is_untouched_inside(floor, key) and not edits(step, key) {
      map.is_untouched_inside(floor, key)
    }
  }

  claim step is :copy_key(_, _) or map.copies_nothing_new(old map)
  claim before Rule.combine(key, _, _) { not (old map).is_untouched_inside(floor, key) }

  is_in_fork = map.depth() > floor and map.is_fork(map.depth())
  match step {
    :set(key, value) => map.set(key, value)
    :unset(key) => map.unset(key)
    :copy_key(source, target) => map.copy_key(source, target)
    :mark_dead => map.mark_dead()
    :fork => map.fork(label)
    :next_branch => if is_in_fork { map.next_branch(label) }
    :jump(to) => if floor < to and map.is_fork(to) { map.jump_to_join(to, label) }
    :join => if is_in_fork { join_by_any_rule(edit map) }
    :join_pass => if is_in_fork { _ = join_pass_by_any_rule(edit map, label) }
    else => take_block_step(edit map, floor, label, step)
  }
}

fn take_block_step(edit map: Numbers, floor: Size, label: Int, step: Step) {
  proved require floor <= map.depth() and map.jumps_stay_inside(floor)
  claim map.keeps_forks(floor, old map) and map.jumps_stay_inside(floor)
  claim map.touches_nothing_new(old map) and map.copies_nothing_new(old map)
  claim before Rule.combine(key, _, _) { not (old map).is_untouched_inside(floor, key) }

  is_inside = map.depth() > floor
  match step {
    :begin_block(has_handlers, has_cleanup) => map.begin_block(label, has_handlers, has_cleanup)
    :may_fail => map.may_fail(label)
    :must_fail => map.must_fail(label)
    :next_handler => if is_inside and map.can_start_handler() {
      next_handler_by_any_rule(edit map, label)
    }
    :next_cleanup => if is_inside and map.can_start_cleanup() {
      _ = next_cleanup_by_any_rule(edit map, label)
    }
    :end_block => if is_inside and map.can_end_block() { end_block_by_any_rule(edit map) }
    else => {}
  }
}

// Does anything that one branch can do without leaving it, nested to any depth, and then ends the
// forks and blocks that it left open.
fn walk(edit map: Numbers, steps: [Step]) {
  spec depth = (old map).depth()
  claim if succeeds { map.depth() == depth and map.keeps_forks(depth, old map) }
  claim has_copy(steps) or map.copies_nothing_new(old map)
  claim before Rule.combine(key, _, _) { mentions(steps, key) }

  floor = map.depth()
  for label, step in steps {
    invariant has_copy(steps) or map.copies_nothing_new(old map)

    take_step(edit map, floor, label, step)
  }

  while map.depth() > floor {
    invariant every key: Int { mentions(steps, key) or map.is_untouched_inside(floor, key) }

    take_step(edit map, floor, 0, closing_step(map))
  }
}

fn closing_step(map: Numbers) -> Step {
  if map.can_end_block() { return :end_block }
  if map.can_start_cleanup() { return :next_cleanup }
  if map.can_start_handler() { :next_handler } else { :join }
}

// Whatever one branch does, the next sees the map as it was before the fork.
pub fn branches_are_apart(edit map: Numbers, steps: [Step]) {
  claim if succeeds {
    every key: Int { map.get(key) == (old map).get(key) }
  }

  claim if succeeds { map.is_dead == old map.is_dead }

  map.fork(1)
  walk(edit map, steps)
  map.next_branch(2)
}

// Whatever a dead branch does, a caller can't tell afterward, from a key's status, value or blame.
pub fn dead_branch_leaves_nothing(edit map: Numbers, steps: [Step], key: Int, label: Int) -> Bool {
  claim if succeeds { result }

  status = map.get(key)
  blame = map.blame(key)
  was_dead = map.is_dead

  map.fork(1)
  walk(edit map, steps)
  map.mark_dead()
  map.next_branch(2)
  join_by_any_rule(edit map)

  map.get(key) == status
    and map.is_dead == was_dead
    and map.blame(key).set_by.has(label) == blame.set_by.has(label)
    and map.blame(key).missing_in.has(label) == blame.missing_in.has(label)
}

// What a copy does, in terms of only what a caller can see.
pub fn copy_is_exact(edit map: Numbers, source: Int, target: Int, key: Int, label: Int) -> Bool {
  claim result

  from = if key == target { source } else { key }
  status = map.get(from)
  blame = map.blame(from)
  may_gain_blame = key == target and status is :unset and blame.missing_in.is_empty()
  prove blame.missing_in.is_empty() or blame.missing_in.has(blame.missing_in[0])

  map.copy_key(source, target)

  map.get(key) == status
    and map.blame(key).set_by.has(label) == blame.set_by.has(label)
    and (may_gain_blame or map.blame(key).missing_in.has(label) == blame.missing_in.has(label))
}

// The rule for an if-else, in terms of only what a caller can see.
pub fn if_else_is_exact(edit map: Numbers, if_so: [Step], if_not: [Step], key: Int) -> Bool {
  claim if succeeds { result }

  map.fork(1)
  walk(edit map, if_so)
  first = if map.is_dead { none } else { some(map.get(key)) }
  map.next_branch(2)
  walk(edit map, if_not)
  second = if map.is_dead { none } else { some(map.get(key)) }
  join_by_any_rule(edit map)

  joined = map.get(key)
  match (first, second) {
    (none, none) => map.is_dead
    (some(only), none) | (none, some(only)) => joined == only
    (some(:definitely_set(_)), some(:definitely_set(_))) => joined is :definitely_set(_)
    (some(:unset), some(:unset)) => joined is :unset
    else => joined is :possibly_set(_)
  }
}

// A pass whose body copies nothing reports a change exactly when a key's status or value changed.
pub fn pass_without_copies_is_exact(edit map: Numbers, steps: [Step]) -> Bool {
  require not steps.any(step => step is :copy_key(_, _))
  claim if succeeds {
    result == any key: Int { map.get(key) != (old map).get(key) }
  }

  map.fork(1)
  walk(edit map, steps)
  prove every key: Int {
    not map.has_copied(key) and map.at_fork(key) == (old map).get(key)
  }

  join_pass_by_any_rule(edit map, 2)
}

spec fn has_copy(steps: [Step]) -> Bool {
  any step in steps { step is :copy_key(_, _) }
}

spec fn edits(step: Step, key: Int) -> Bool {
  (step is :set(named, _) | :unset(named) and named == key)
    or (step is :copy_key(source, target) and target == key and source != key)
}

// Whether any of the steps sets or unsets the key, or copies another to it.
spec fn mentions(steps: [Step], key: Int) -> Bool {
  any step in steps { edits(step, key) }
}

// However forks and blocks nest, and their branches die, jump or fail, the rule never hears of a
// key that none of them sets, unsets or copies to.
pub fn rule_only_sees_edited_keys(edit map: Numbers, steps: [Step]) {
  claim before Rule.combine(key, _, _) { mentions(steps, key) }

  walk(edit map, steps)
}

// Whatever state a map is in, each of its calls ends without a panic, if it has a fork to act on
// where it needs one. Only the counts of steps and joins could overflow.
pub fn every_call_is_safe(edit map: Numbers, label: Int, step: Step, key: Int) {
  claim terminates
  claim never panics except [count_up]

  _ = Numbers.new()
  _ = map.get(key).value()
  _ = map.blame(key)
  _ = map.keys()
  take_step(edit map, 0, label, step)
}
