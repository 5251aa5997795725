// Runs scripts so large that they'd take many minutes if a fork or a join cost more than the keys
// that its branches touched. Each takes well under a second, and fails if it takes a minute.
import forkmap { ForkMap }

type Numbers = ForkMap<Int, Int, Int>

data Failed { case: Text }

fn larger(_key: Int, a: Int, b: Int) -> Int { max(a, b) }

// Walks an if-else that sets the key only in its first branch, whose label is even.
fn set_if(edit map: Numbers, key: Int, decision: Int) {
  map.fork(2 * decision)
  map.set(key, decision)
  map.next_branch(2 * decision + 1)
  map.join(larger)
}

fn many_keys(count: Int) -> Bool {
  var map = Numbers.new()
  for key in 0..count { map.set(key, 0) }
  for key in 0..count { set_if(edit map, key, key) }
  map.get(count - 1) == :definitely_set(count - 1)
}

// This also reads and frees a history that's as deep as the script is long.
fn one_key_in_every_decision(count: Int) -> Bool {
  var map = Numbers.new()
  for decision in 0..count { set_if(edit map, 0, decision) }
  map.blame(0).missing_in.size == count
}

fn wide_fork(count: Int) -> Bool {
  var map = Numbers.new()
  map.fork(-1)
  for branch in 0..count {
    map.next_branch(branch)
    map.set(branch, branch)
  }

  map.join(larger).size == count and map.blame(0).missing_in.size == count
}

// An else-if chain, in which each branch reads a key from outside it and sets another.
fn deep_nesting(count: Int) -> Bool {
  var map = Numbers.new()
  map.set(0, 7)
  for level in 0..count {
    map.fork(2 * level)
    map.set(1, map.get(0).value() else return false)
    map.next_branch(2 * level + 1)
  }

  for _ in 0..count { map.join(larger) }
  map.get(1) == :possibly_set(7) and map.blame(1).missing_in == [2 * count - 1]
}

fn timed(case: Str, run: fn(Int) -> Bool) {
  start = Clock.monotonic()
  is_right = run(500_000)
  elapsed = Clock.monotonic() - start
  Console.print("{case}: {elapsed}")
  if not is_right or elapsed > 1m { fail Failed { case } }
}

fn main() {
  timed("many keys", many_keys)
  timed("one key in every decision", one_key_in_every_decision)
  timed("wide fork", wide_fork)
  timed("deep nesting", deep_nesting)
}
