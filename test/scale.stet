// Runs scripts so large that they'd take many minutes if a fork, a join or a jump cost more than
// the keys that its branches touched, a block's body more than its edits plus its points, or a copy
// more than a set. Each takes a second or two at most, and fails if it takes 30.
import forkmap { ForkMap }
import /tests/walks { larger, repeat, set_if }
import ./timing { check_speed }

type Numbers = ForkMap<Int, Int, Int>

fn many_keys(count: Int) -> Bool {
  var map = Numbers.new()
  for key in 0..count { map.set(key, 0) }
  for key in 0..count { set_if(edit map, [key], 2 * key, 2 * key + 1, value: key) }
  map.get(count - 1) == :definitely_set(count - 1)
}

// This also reads and frees a history that's as deep as the script is long.
fn one_key_in_every_decision(count: Int) -> Bool {
  var map = Numbers.new()
  for decision in 0..count {
    set_if(edit map, [0], 2 * decision, 2 * decision + 1, value: decision)
  }

  map.blame(0).missing_in.size == count
}

fn wide_fork(count: Int) -> Bool {
  var map = Numbers.new()
  map.fork(-1)
  for branch in 0..count {
    map.next_branch(branch)
    map.set(branch, branch)
  }

  map.join(larger).size == count and map.blame(0).missing_in.size == count
}

// An else-if chain, in which each branch reads a key from outside it and sets another.
fn deep_nesting(count: Int) -> Bool {
  var map = Numbers.new()
  map.set(0, 7)
  for level in 0..count {
    map.fork(2 * level)
    map.set(1, map.get(0).value() else return false)
    map.next_branch(2 * level + 1)
  }

  for _ in 0..count { map.join(larger) }
  map.get(1) == :possibly_set(7) and map.blame(1).missing_in == [2 * count - 1]
}

// Returns a map with this many keys and this many open forks. The innermost branch has touched
// every key, so a decision inside it mustn't pay for the map, the depth or the branch around it.
fn crowded(count: Int) -> Numbers {
  var map = Numbers.new()
  for _ in 0..count { map.fork(-1) }
  for key in 0..count { map.set(key, 0) }
  map
}

// Each loop has one pass that changes a key, and one that doesn't.
fn many_loops(count: Int) -> Bool {
  var map = crowded(count), passes = 0
  for key in 0..count { passes += repeat(edit map, 0, 1, body => body.set(key, 1)) }
  passes == 2 * count and map.get(count - 1) == :definitely_set(1)
}

// Each decision's only edit gets to its join by a jump from a fork inside it.
fn many_jumps(count: Int) -> Bool {
  var map = crowded(count)
  for key in 0..count {
    map.fork(0)
    map.fork(1)
    map.unset(key)
    map.jump_to_join(count + 1, 2)
    map.next_branch(3)
    map.join(larger)
    map.join(larger)
  }

  map.get(count - 1) == :possibly_set(0) and map.blame(count - 1).missing_in == [1]
}

// A jump mustn't pay for the jumps that came before it.
fn many_jumps_to_one_join(count: Int) -> Bool {
  var map = crowded(count)
  map.fork(-2)
  for key in 0..count {
    map.fork(-3)
    map.set(key, 1)
    map.jump_to_join(count + 1, key)
    map.next_branch(-4)
    map.join(larger)
  }

  map.join(larger).size == count and map.get(count - 1) == :definitely_set(1)
}

data Refused {}

fn refuse(_key: Int, _a: Int, _b: Int) -> Int { fail Refused {} }

// A dead branch and a rule that fails each have an edit to undo.
fn many_abandoned_edits(count: Int) -> Bool {
  var map = crowded(count), refusals = 0
  for key in 0..count {
    map.fork(0)
    map.set(key, 1)
    map.mark_dead()
    map.next_branch(1)
    map.set(key, 2)
    map.next_branch(2)
    _ = map.join(refuse) catch _ { refusals += 1 }
  }

  refusals == count and map.get(count - 1) == :definitely_set(0)
}

// A key's blame mustn't pay for the other keys' histories.
fn blame_for_every_key(count: Int) -> Bool {
  var map = crowded(count)
  for key in 0..count {
    set_if(edit map, [key], 2 * key, 2 * key + 1, value: key)
    if map.blame(key).set_by != [-1, 2 * key] { return false }
  }

  true
}

// A point mustn't pay for the edits before it, nor a key for the points.
fn a_point_after_each_edit(count: Int) -> Bool {
  var map = Numbers.new()
  map.begin_block(-1, has_handlers: true)
  for key in 0..count {
    map.set(key, key)
    map.may_fail(key)
  }

  map.next_handler(-2, larger)
  is_right = map.get(0) == :definitely_set(0)
    and map.keys().count(key => map.get(key) == :possibly_set(key)) == count - 1
    and map.blame(count - 1).missing_in == List.filled_by(count - 1, point => point)
  map.end_block(larger).size == count and is_right
}

// Each point is in a decision, whose edit has been rolled back by the next one. None may pay for
// the forks between it and the block, or for the body's other edits.
fn points_in_decisions(count: Int) -> Bool {
  var map = Numbers.new()
  map.begin_block(-1, has_handlers: true)
  for _ in 0..count { map.fork(-2) }
  for key in 0..count { map.set(key, 0) }
  for key in 0..count {
    map.fork(-3)
    map.unset(key)
    map.must_fail(key)
    map.next_branch(-4)
    map.join(larger)
  }

  map.mark_dead()
  for _ in 0..count { map.join(larger) }
  map.next_handler(-5, larger)
  map.get(count - 1) == :possibly_set(0) and map.blame(count - 1).missing_in == [-3]
}

// Each block's failure goes through its cleanup to a body that has touched every key, and past as
// many blocks that have nothing to do with it.
fn many_blocks(count: Int) -> Bool {
  var map = Numbers.new()
  map.begin_block(-1, has_handlers: true)
  for _ in 0..count { map.begin_block(-2) }
  for key in 0..count { map.set(key, 0) }
  for key in 0..count {
    map.begin_block(-3, has_cleanup: true)
    map.may_fail(key)
    while map.next_cleanup(-4, larger) { map.set(key, 1) }
    map.end_block(larger)
  }

  map.mark_dead()
  for _ in 0..count { map.end_block(larger) }
  map.next_handler(-5, larger)
  map.get(count - 1) == :definitely_set(1)
}

// The ways through one walk mustn't each pay for the keys that the others touched.
fn many_ways_through_a_cleanup(count: Int) -> Bool {
  var map = Numbers.new()
  map.begin_block(-1, has_handlers: true)
  map.fork(-2)
  map.begin_block(-3, has_cleanup: true)
  for key in 0..count {
    map.fork(-4)
    map.set(key, 1)
    map.may_fail(key)
    map.jump_to_join(2, key)
    map.next_branch(-5)
    map.join(larger)
  }

  while map.next_cleanup(-6, larger) {}
  map.end_block(larger)
  map.set(count, 1)
  map.may_fail(-7)
  map.join(larger)
  jumps_blamed = map.blame(count).missing_in.size
  map.next_handler(-8, larger)
  jumps_blamed == count and map.blame(count).missing_in.size == count
}

// Neither a copy nor its blame may pay for the copies before it, even if they start from a loop.
fn chain_of_copies(count: Int) -> Bool {
  var map = crowded(count)
  map.fork(0)
  map.set(-1, 1)
  _ = map.join_pass(1, larger)
  for key in 0..count {
    map.copy_key(key - 1, key)
    if map.blame(key).missing_in != [1] { return false }
  }

  map.get(count - 1) == :possibly_set(1) and map.blame(count - 1).set_by == [0]
}

// A copy mustn't pay for its source's history.
fn copies_of_a_long_history(count: Int) -> Bool {
  var map = Numbers.new()
  for decision in 0..count {
    set_if(edit map, [-1], 2 * decision, 2 * decision + 1, value: decision)
    map.copy_key(-1, decision)
  }

  map.blame(0).missing_in == [1] and map.blame(count - 1).missing_in.size == count
}

// Hiding a skip mustn't pay for the source's history, even if only skips are to blame for it.
fn many_skips_to_hide(count: Int, skip_of: fn(Int) -> Int) -> Bool {
  var map = Numbers.new()
  for number in 0..count {
    map.set(1, 1)
    repeat(edit map, -1, skip_of(number), body => {
      body.copy_key(0, 1)
      body.set(0, 1)
    })
  }

  missing_in = map.blame(1).missing_in
  not missing_in.is_empty() and not missing_in.has(skip_of(count - 1))
}

fn main() {
  largest = 500_000
  check_speed("many keys", largest, many_keys)
  check_speed("one key in every decision", largest, one_key_in_every_decision)
  check_speed("wide fork", largest, wide_fork)
  check_speed("deep nesting", largest, deep_nesting)
  check_speed("many loops", largest, many_loops)
  check_speed("many jumps", largest, many_jumps)
  check_speed("many jumps to one join", largest, many_jumps_to_one_join)
  check_speed("many abandoned edits", largest, many_abandoned_edits)
  check_speed("blame for every key", largest, blame_for_every_key)
  check_speed("a point after each edit", largest, a_point_after_each_edit)
  check_speed("points in decisions", largest, points_in_decisions)
  check_speed("many blocks", largest, many_blocks)
  check_speed("many ways through a cleanup", largest, many_ways_through_a_cleanup)
  check_speed("chain of copies", largest, chain_of_copies)
  check_speed("copies of a long history", largest, copies_of_a_long_history)
  check_speed("many skips to hide", largest, count => many_skips_to_hide(count, number => number))
  check_speed("one skip to hide many times", largest, count => many_skips_to_hide(count, _ => 0))
}
