// Tests a block's cleanup, and the ways that go through it.
import forkmap { Blame, Status }
import sim
import tasks
import ./helpers { Conflict, Numbers, Words, both, jump_if, must_agree, open_and_read }
import ./walks { larger }

// Walks the cleanup as often as it's due, and ends the block. Returns the number of walks.
fn clean_up(edit map: Numbers, label: Text, walk: fn(edit Numbers)) -> ignorable Int {
  var count = 0
  while map.next_cleanup(label, larger) {
    walk(edit map)
    count += 1
  }

  map.end_block(larger)
  count
}

test "a cleanup is walked for a failure that nothing catches, and for going on" {
  var map = Numbers.new(), starts = List<List<Status<Int>>>()
  map.begin_block("try", has_cleanup: true)
  open_and_read(edit map)
  while map.next_cleanup("finally", larger) {
    starts.push(["file", "data", "closed"].map(key => map.get(key)))
    map.set("closed", 1)
  }

  map.end_block(larger)
  expect starts
    == [[:possibly_set(1), :unset, :unset], [:definitely_set(1), :definitely_set(2), :unset]]
  for key in ["file", "data", "closed"] { expect map.get(key) is :definitely_set(_) }
}

// A block whose body may break out to the fork at depth 1.
fn break_or_set_x(edit map: Numbers) {
  map.begin_block("try", has_cleanup: true)
  map.fork("if")
  map.jump_to_join(1, "break")
  map.next_branch("else")
  map.set("x", 1)
  map.join(larger)
}

test "a jump goes through the cleanup, and is still the one to blame" {
  var map = Numbers.new()
  map.fork("loop")
  break_or_set_x(edit map)
  expect clean_up(edit map, "finally", walk => walk.set("y", 2)) == 2
  map.set("z", 3)
  map.join(larger)
  expect map.get("y") == :definitely_set(2) and map.get("x") == :possibly_set(1)
  expect map.get("z") == :possibly_set(3) and map.blame("z").missing_in == ["break"]
  expect map.blame("y") == Blame { set_by: ["finally"], missing_in: [] }
}

test "a jump goes through an inner cleanup before an outer one" {
  var map = Numbers.new()
  map.fork("loop")
  map.begin_block("outer try", has_cleanup: true)
  break_or_set_x(edit map)
  clean_up(edit map, "finally", walk => walk.set("y", 2))
  walk_count = clean_up(edit map, "outer finally", walk => {
    expect walk.get("y") == :definitely_set(2)
    walk.set("y", 1)
  })

  map.set("z", 3)
  map.join(larger)
  expect walk_count == 2 and map.get("y") == :definitely_set(1)
  expect map.blame("z").missing_in == ["break"]
}

test "a walk that dies sends nothing on" {
  var map = Numbers.new()
  map.fork("loop")
  break_or_set_x(edit map)
  expect clean_up(edit map, "finally", walk => walk.mark_dead()) == 2
  expect map.is_dead
  map.set("z", 3)
  map.join(larger)
  expect map.is_dead
}

test "a walk that jumps or fails goes there instead" {
  var map = Numbers.new()
  map.begin_block("outer try", has_handlers: true)
  map.fork("function")
  map.begin_block("try", has_cleanup: true)
  map.may_fail("p")
  map.set("x", 1)
  clean_up(edit map, "finally", walk => if walk.get("x") is :unset {
    walk.jump_to_join(2, "return")
  } else {
    walk.must_fail("throw")
  })

  expect map.is_dead
  map.join(larger)
  expect not map.is_dead and map.get("x") == :unset
  map.next_handler("catch", larger)
  expect map.get("x") == :definitely_set(1)
}

test "a branch that's only marked dead isn't a way out" {
  var map = Numbers.new()
  map.begin_block("try", has_cleanup: true)
  map.mark_dead()
  expect clean_up(edit map, "finally", walk => walk.set("y", 1)) == 0 and map.is_dead
}

test "a caught failure has no walk of its own, but one from a handler has" {
  is_thrown_again = each(false, true)
  var map = Numbers.new()
  map.begin_block("try", has_handlers: true, has_cleanup: true)
  map.may_fail("p")
  map.next_handler("catch", larger)
  if is_thrown_again { map.must_fail("again") }
  expect clean_up(edit map, "finally", _ => {}) == if is_thrown_again { 2 } else { 1 }
}

test "the ways through one walk arrive as one value, and are each to blame" {
  are_jumps = each(false, true)
  var map = Words.new()
  map.begin_block("outer try", has_handlers: true)
  map.fork("function")
  map.begin_block("try", has_cleanup: true)
  for way in ["first", "second"] {
    map.fork("if")
    map.set("k", way)
    if are_jumps { map.jump_to_join(2, way) } else { map.must_fail(way) }
    map.next_branch("else")
    map.join(both)
  }

  while map.next_cleanup("finally", both) {}
  map.end_block(both)
  map.set("late", "1")
  map.may_fail("third")
  map.join(both)
  if not are_jumps { map.next_handler("catch", both) }
  expect map.get("k") == :possibly_set("(first second)")
  expect map.blame("late").missing_in == ["first", "second"]
}

test "if the rule fails on the way to a cleanup, only what had left the block arrives" {
  var map = Numbers.new()
  map.set("k", 7)
  map.fork("function")
  map.begin_block("try", has_cleanup: true)
  map.may_fail("first")
  map.set("k", 8)
  map.may_fail("second")
  map.set("waiting", 1)
  map.jump_to_join(1, "return")
  expect map.next_cleanup("finally", must_agree) fails Conflict { key: "k" }
  expect map.depth() == 1 and not map.is_dead and map.get("k") == :definitely_set(7)

  map.begin_block("try", has_handlers: true)
  map.may_fail("first")
  map.set("k", 8)
  map.next_handler("returns", must_agree)
  map.set("left", 1)
  map.jump_to_join(1, "return")
  map.next_handler("finishes", must_agree)
  expect map.end_block(must_agree) fails Conflict { key: "k" }
  expect map.depth() == 1 and not map.is_dead and map.keys() == ["k"]

  map.join(must_agree)
  expect map.get("waiting") == :unset and map.get("left") == :possibly_set(1)
}

test "a cleanup is walked for each fork that's jumped to, then for failing, and then for going on" {
  var map = Numbers.new(), starts = List<Status<Int>>()
  map.fork("function")
  map.fork("loop")
  map.begin_block("try", has_cleanup: true)
  map.set("x", 1)
  map.may_fail("p")
  map.set("x", 2)
  jump_if(edit map, 2, "break")
  map.set("x", 3)
  jump_if(edit map, 1, "return")
  map.set("x", 4)
  clean_up(edit map, "finally", walk => starts.push(walk.get("x")))
  expect starts == [2, 3, 1, 4].map(value => Status.definitely_set(value))
}

test "a block in a dead branch has a dead handler, and its cleanup is never walked" {
  var map = Numbers.new()
  map.fork("gone")
  map.mark_dead()
  map.begin_block("try", has_handlers: true, has_cleanup: true)
  map.set("x", 1)
  map.may_fail("p")
  map.next_handler("catch", larger)
  expect map.is_dead
  expect not map.next_cleanup("finally", larger)
  expect map.end_block(larger).is_empty()

  map.next_branch("other")
  map.join(larger)
  expect not map.is_dead and map.get("x") == :unset
  expect map.blame("x") == Blame<Text> { set_by: [], missing_in: [] }
}

test "a cleanup that copies a key is only blamed if no point had it set" {
  may_read_fail = each(false, true)
  var map = Numbers.new()
  map.begin_block("outer try", has_handlers: true)
  map.begin_block("try", has_cleanup: true)
  map.may_fail("open")
  map.set("file", 1)
  if may_read_fail { map.may_fail("read") }
  clean_up(edit map, "finally", walk => walk.copy_key("file", "handle"))
  expect map.get("handle") == :definitely_set(1)

  map.next_handler("catch", larger)
  if may_read_fail {
    expect map.get("handle") == :possibly_set(1)
    expect map.blame("handle") == Blame { set_by: ["try"], missing_in: ["open"] }
  } else {
    expect map.get("handle") == :unset
    expect map.blame("handle") == Blame { set_by: [], missing_in: ["finally"] }
  }
}

test "if the rule fails on the way to a cleanup, an outer handler may be left dead" {
  var map = Numbers.new()
  map.begin_block("outer try", has_handlers: true)
  map.begin_block("try", has_cleanup: true)
  for value in [1, 2] {
    map.set("x", value)
    map.may_fail("p{value}")
  }

  expect map.next_cleanup("finally", must_agree) fails Conflict { key: "x" }
  expect not map.is_dead and map.depth() == 1 and map.keys().is_empty()

  map.next_handler("catch", must_agree)
  expect map.is_dead
  map.end_block(must_agree)
  expect not map.is_dead and map.get("x") == :unset
}

type Mistake =
  | cleanup_before_handler
  | handler_after_cleanup
  | unpromised_cleanup
  | end_before_cleanup
  | end_with_a_walk_due
  | cleanup_in_an_open_fork
  | cleanup_after_the_last_walk

test "skipping a walk, or taking a block's parts out of order, panics" {
  sim.allow_panics(1)
  mistake = each(Mistake.all)
  has_handlers = mistake is :cleanup_before_handler | :handler_after_cleanup
  expect tasks.isolated(() => {
    var map = Numbers.new()
    map.begin_block("try", has_handlers, has_cleanup: mistake is not :unpromised_cleanup)
    map.may_fail("p")
    match mistake {
      :cleanup_before_handler | :unpromised_cleanup => _ = map.next_cleanup("finally", larger)
      :handler_after_cleanup => {
        map.next_handler("catch", larger)
        _ = map.next_cleanup("finally", larger)
        map.next_handler("catch", larger)
      }
      :end_before_cleanup => _ = map.end_block(larger)
      :end_with_a_walk_due => {
        _ = map.next_cleanup("finally", larger)
        _ = map.end_block(larger)
      }
      :cleanup_in_an_open_fork => {
        map.fork("if")
        _ = map.next_cleanup("finally", larger)
      }
      :cleanup_after_the_last_walk => {
        while map.next_cleanup("finally", larger) {}
        _ = map.next_cleanup("finally", larger)
      }
    }
  }) fails tasks.StopReport { .. }
}
