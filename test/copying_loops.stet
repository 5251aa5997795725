// Runs large loops that copy keys, which would take minutes if telling whether their blame has
// settled cost a whole history for each key, or a pass for each copy. Each takes a second or two at
// most, and fails if it takes 30.
import forkmap { ForkMap }
import /tests/walks { larger, repeat, set_if }
import ./timing { check_speed }

type Numbers = ForkMap<Int, Int, Int>

// These are labels. A loop or a decision of which there are many goes by its number.
const adult = -1
const child = -2
const body = -3
const skip = -4

fn numbers_below(count: Int) -> List<Int> { List.filled_by(count, number => number) }

fn copy_if(edit map: Numbers, source: Int, target: Int, decision: Int) {
  map.fork(2 * decision)
  map.copy_key(source, target)
  map.next_branch(2 * decision + 1)
  map.join(larger)
}

fn many_loops(count: Int) -> Bool {
  var map = Numbers.new()
  set_if(edit map, [0], adult, child)
  for number in 0..count { repeat(edit map, body, number, pass => pass.copy_key(0, 1)) }
  map.get(1) == :possibly_set(1) and map.blame(1).missing_in == [child] + numbers_below(count)
}

fn many_copies(count: Int) -> Bool {
  var map = Numbers.new()
  set_if(edit map, numbers_below(count), adult, child)
  repeat(edit map, body, skip, pass => for key in 0..count { pass.copy_key(key, count + key) })
  List.filled_by(count, key => count + key).all(key => map.blame(key).missing_in == [child, skip])
}

// Each loop adds to the blame of the keys that it copies, so their histories grow long.
fn many_loops_that_rotate_keys(count: Int) -> Bool {
  var map = Numbers.new()
  set_if(edit map, [0, 1, 2], adult, child)
  for number in 0..count {
    repeat(edit map, body, number, pass => for key in 0..3 { pass.copy_key((key + 1) % 3, key) })
  }

  map.blame(0).missing_in.size == count + 1
}

// Each source is set once it has been copied, and was missing at most of a block's points.
fn many_sources_with_much_blame(count: Int) -> Bool {
  var map = Numbers.new()
  repeat(edit map, body, skip, pass => {
    pass.begin_block(adult, has_handlers: true)
    for key in 0..count {
      pass.may_fail(key)
      pass.set(key, 1)
    }

    pass.next_handler(child, larger)
    pass.end_block(larger)
    for key in 0..count {
      pass.copy_key(key, count + key)
      pass.set(key, 1)
    }
  })

  map.blame(2 * count - 2).missing_in.size == count
}

// The copies are in the body's order, so one pass takes blame all of the way.
fn chain_of_decisions(count: Int) -> Bool {
  var map = Numbers.new()
  set_if(edit map, numbers_below(count + 1), adult, child)
  repeat(
    edit map,
    body,
    skip,
    pass => for key in 0..count { copy_if(edit pass, key, key + 1, key) },
  )
  map.blame(count).missing_in.size == count + 2
}

// The copies are against the body's order, but have no new blame to take.
fn ring_with_one_blame(count: Int) -> Bool {
  var map = Numbers.new()
  set_if(edit map, numbers_below(count), adult, child)
  repeat(
    edit map,
    body,
    skip,
    pass => for key in 0..count { pass.copy_key((key + 1) % count, key) },
  )
  map.blame(0).missing_in == [child, skip]
}

// Each pass takes blame one copy further, so this is quadratic however the map tells when to stop.
fn chain_against_the_body(count: Int) -> Bool {
  var map = Numbers.new()
  set_if(edit map, numbers_below(count + 1), adult, child)
  passes = repeat(edit map, body, skip, pass => {
    for key in 0..count { pass.copy_key(key + 1, key) }
    pass.set(count, 1)
  })

  map.blame(0).set_by == [adult, body] and passes <= count + 2
}

// allow(may-not-terminate): each call has one level less, and its loop settles.
fn nest(edit map: Numbers, levels: Int) {
  if levels <= 0 {
    map.copy_key(0, 1)
    map.set(0, 1)
    return
  }

  loop {
    map.fork(2 * levels)
    nest(edit map, levels - 1)
    if not map.join_pass(2 * levels + 1, larger) { break }
  }
}

// An inner loop that has settled mustn't take two passes each time that it's walked again.
fn nested_loops(count: Int) -> Bool {
  var map = Numbers.new()
  set_if(edit map, [0, 1], adult, child)
  nest(edit map, count)
  map.blame(1).missing_in.size == count + 1
}

fn main() {
  check_speed("many loops", 100_000, many_loops)
  check_speed("many copies", 100_000, many_copies)
  check_speed("many loops that rotate keys", 100_000, many_loops_that_rotate_keys)
  check_speed("many sources with much blame", 100_000, many_sources_with_much_blame)
  check_speed("chain of decisions", 100_000, chain_of_decisions)
  check_speed("ring with one blame", 100_000, ring_with_one_blame)
  check_speed("chain against the body", 1_000, chain_against_the_body)
  check_speed("nested loops", 64, nested_loops)
}
