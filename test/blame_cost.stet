// Checks that asking for blame costs about as much as walking the script did, at most. It fails if
// that takes ten times as long and a second more, which quadratic code does at a few thousand keys.
import forkmap { Blame, ForkMap }
import /tests/walks { larger, repeat }
import ./timing { check_each_size, timed }

type Numbers = ForkMap<Int, Int, Text>

fn keys_before_points(edit map: Numbers, count: Int) {
  map.begin_block("try", has_handlers: true)
  map.may_fail("open")
  for key in 0..count { map.set(key, 1) }
  for point in 0..count { map.may_fail("point {point}") }
  map.next_handler("catch", larger)
}

fn is_each_missing_in_open(map: Numbers, count: Int) -> Bool {
  for key in 0..count {
    if map.blame(key) != Blame { set_by: ["try"], missing_in: ["open"] } { return false }
  }

  true
}

const answer = -1

fn copies_after_a_block(edit map: Numbers, count: Int) {
  map.begin_block("try", has_handlers: true)
  for key in 0..count {
    map.may_fail("read {key}")
    map.set(key, 1)
  }

  map.next_handler("catch", larger)
  map.end_block(larger)
  for key in 0..count {
    map.fork("if {key}")
    map.copy_key(key, answer)
    map.next_branch("else {key}")
    map.join(larger)
  }
}

fn is_answer_missing_in_reads(map: Numbers, count: Int) -> Bool {
  reads = List.filled_by(count - 1, key => "read {key}")
  missing_in = reads + ["catch"] + List.filled_by(count, key => "else {key}")
  map.get(answer) == :possibly_set(1) and map.blame(answer) == Blame { set_by: ["try"], missing_in }
}

fn copies_after_a_fork(edit map: Numbers, count: Int) {
  for key in 0..count {
    if key == 0 { map.fork("{key}") } else { map.next_branch("{key}") }
    map.set(key, 1)
  }

  map.join(larger)
  for key in 0..count {
    if key == 0 { map.fork("copies {key}") } else { map.next_branch("copies {key}") }
    map.copy_key(key, answer)
  }

  map.join(larger)
}

fn is_answer_blamed_on_setters(map: Numbers, count: Int) -> Bool {
  setters = List.filled_by(count, key => "{key}")
  map.blame(answer) == Blame { set_by: setters, missing_in: setters }
}

// Each kind of way that a join can have.
type Shape = branches | jumps | handlers | points | points_through_cleanup

// Joins this many ways, with "open" as one more that does nothing. After points, the map is left in
// their handler.
fn wide_join(edit map: Numbers, shape: Shape, count: Int, walk_way: fn(edit Numbers, Int)) {
  match shape {
    :branches | :jumps => map.fork("open")
    :handlers | :points | :points_through_cleanup => map.begin_block("open", has_handlers: true)
  }

  depth = map.depth()
  if shape is :points_through_cleanup { map.begin_block("try", has_cleanup: true) }
  map.may_fail("open")
  for way in 0..count {
    match shape {
      :branches => map.next_branch("{way}")
      :handlers => map.next_handler("{way}", larger)
      else => map.fork("{way}")
    }

    walk_way(edit map, way)
    if shape is :branches | :handlers { continue }
    if shape is :jumps { map.jump_to_join(depth, "{way}") } else { map.must_fail("{way}") }
    map.next_branch("goes on")
    map.join(larger)
  }

  if shape is :points_through_cleanup {
    while map.next_cleanup("finally", larger) {}
    map.end_block(larger)
  }

  match shape {
    :branches | :jumps => map.join(larger)
    :handlers => map.end_block(larger)
    :points | :points_through_cleanup => map.next_handler("catch", larger)
  }
}

// Every way but "open" gives a key one of two values from before, so none of them is blamed for it.
// One of those has been through a loop. All of the keys are then copies of that key.
fn unblamed_ways(edit map: Numbers, shape: Shape, count: Int) {
  map.fork("try")
  for source in [-1, -2] { map.set(source, 1) }
  map.fork("loop")
  map.copy_key(-1, -2)
  _ = map.join_pass("skip", larger)
  wide_join(edit map, shape, count, (inside, way) => inside.copy_key(-1 - way % 2, 0))
  for key in 1..count { map.copy_key(0, key) }
}

// Every way sets a key of its own, so it's blamed for all of the others. Each way of a second join
// then copies one of those to the answer.
fn ways_blamed_many_times(edit map: Numbers, first: Shape, second: Shape, count: Int) {
  wide_join(edit map, first, count, (inside, way) => inside.set(way, 1))
  wide_join(edit map, second, count, (inside, way) => inside.copy_key(way, answer))
}

fn is_answer_blamed_on_every_way(map: Numbers, count: Int) -> Bool {
  ways = List.filled_by(count, way => "{way}")
  map.blame(answer) == Blame { set_by: ways, missing_in: ["open"] + ways }
}

// Each loop copies a key to the next one, which was set before it, and then sets the first. So each
// has a skip to hide. The answer may be a copy of any of them.
fn chain_of_loops(edit map: Numbers, count: Int) {
  for key in 0..count {
    map.set(key + 1, 1)
    repeat(edit map, "body", "skip {key}", body => {
      body.copy_key(key, key + 1)
      body.set(key, 1)
    })

    map.fork("if")
    map.copy_key(key + 1, answer)
    map.next_branch("else")
    map.join(larger)
  }
}

fn is_no_skip_blamed(map: Numbers, count: Int) -> Bool {
  map.blame(count).missing_in == ["body"] and map.blame(answer).missing_in == ["body", "else"]
}

fn check_asking(case: Str, walk: fn(edit Numbers, Int), ask: fn(Numbers, Int) -> Bool) {
  check_each_size(case, 100_000, count => {
    var map = Numbers.new()
    start = Clock.monotonic()
    walk(edit map, count)
    walking = Clock.monotonic() - start
    timed(walking * 10 + 1s, () => ask(map, count))
  })
}

fn main() {
  check_asking("a warning for each key", keys_before_points, is_each_missing_in_open)
  check_asking("copies after a block", copies_after_a_block, is_answer_missing_in_reads)
  check_asking("copies after a fork", copies_after_a_fork, is_answer_blamed_on_setters)
  check_asking("a chain of loops", chain_of_loops, is_no_skip_blamed)
  for shape in Shape.all {
    check_asking(
      "{shape.name} that aren't blamed",
      (map, count) => unblamed_ways(edit map, shape, count),
      is_each_missing_in_open,
    )
    for second in Shape.all {
      check_asking(
        "{shape.name} whose keys are gathered by {second.name}",
        (map, count) => ways_blamed_many_times(edit map, shape, second, count),
        is_answer_blamed_on_every_way,
      )
    }
  }
}
