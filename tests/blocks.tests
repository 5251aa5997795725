// Tests a block's body, its failure points and its handlers.
import forkmap { Blame }
import sim
import tasks
import ./helpers { Conflict, Numbers, Words, both, must_agree, open_and_read, total }
import ./walks { larger }

test "a handler starts from the join of the body's failure points" {
  var map = Numbers.new()
  map.begin_block("try", has_handlers: true)
  open_and_read(edit map)
  map.next_handler("catch", larger)
  expect map.get("data") == :unset and map.get("file") == :possibly_set(1)
  expect map.blame("file") == Blame { set_by: ["try"], missing_in: ["open"] }

  map.set("data", 0)
  expect map.end_block(larger) == ["file", "data"]
  expect map.get("data") == :definitely_set(2) and map.get("file") == :possibly_set(1)
  expect map.depth() == 0
}

test "a point isn't taken back when its branch dies" {
  var map = Numbers.new()
  map.set("lock", 1)
  map.begin_block("try", has_handlers: true)
  map.unset("lock")
  map.may_fail("work")
  map.set("lock", 2)
  map.fork("if")
  map.set("note", 5)
  map.may_fail("log")
  map.mark_dead()
  map.next_branch("else")
  map.join(larger)

  map.next_handler("catch", larger)
  expect map.get("lock") == :possibly_set(2) and map.get("note") == :possibly_set(5)
  expect map.blame("lock").missing_in == ["try"] and map.blame("note").missing_in == ["work"]
  map.mark_dead()
  map.end_block(larger)
  expect map.get("lock") == :definitely_set(2) and map.get("note") == :unset
}

test "a point in a dead branch sends nothing, and with no points a handler is dead" {
  var map = Numbers.new()
  map.begin_block("try", has_handlers: true)
  map.set("a", 1)
  map.fork("if")
  map.mark_dead()
  map.may_fail("never")
  map.next_branch("else")
  map.join(larger)

  map.next_handler("catch", larger)
  expect map.is_dead
  map.set("b", 1)
  map.end_block(larger)
  expect map.get("a") == :definitely_set(1) and map.get("b") == :unset and not map.is_dead
}

test "a failure in a handler goes outward, and the next handler doesn't see its edits" {
  var map = Numbers.new()
  map.begin_block("outer try", has_handlers: true)
  map.begin_block("inner try", has_handlers: true)
  map.may_fail("p")
  map.set("a", 1)
  map.next_handler("first", larger)
  map.set("b", 2)
  map.must_fail("again")
  expect map.is_dead
  map.next_handler("second", larger)
  expect map.get("b") == :unset and not map.is_dead
  map.set("a", 3)
  map.end_block(larger)
  expect map.get("a") == :definitely_set(3) and map.get("b") == :unset

  map.next_handler("outer catch", larger)
  expect map.get("b") == :definitely_set(2) and map.get("a") == :unset
}

test "if the rule fails on the way to a handler, the block is over" {
  var map = Numbers.new()
  map.set("k", 7)
  map.begin_block("try", has_handlers: true)
  map.may_fail("first")
  map.set("k", 8)
  map.set("m", 1)
  map.may_fail("second")
  expect map.next_handler("catch", must_agree) fails Conflict { key: "k" }
  expect map.depth() == 0 and not map.is_dead
  expect map.get("k") == :definitely_set(7) and map.get("m") == :unset
}

test "a point isn't taken back when a join around it fails" {
  var map = Numbers.new()
  map.begin_block("try", has_handlers: true)
  map.set("k", 7)
  map.fork("if")
  map.set("k", 8)
  map.may_fail("p")
  map.next_branch("else")
  expect map.join(must_agree) fails Conflict { key: "k" }
  map.next_handler("catch", must_agree)
  expect map.get("k") == :definitely_set(8)
}

test "the rule gets the old value first, and a value that points in a row share only once" {
  var map = Words.new()
  map.set("k", "old")
  map.begin_block("try", has_handlers: true)
  map.fork("if")
  map.set("k", "first")
  map.may_fail("p1")
  map.fork("dies")
  map.set("k", "unseen")
  map.mark_dead()
  map.next_branch("lives")
  map.join(both)
  map.may_fail("p2")
  map.set("k", "second")
  map.may_fail("p3")
  map.next_branch("else")
  map.may_fail("p4")
  map.join(both)
  map.next_handler("catch", both)
  expect map.get("k") == :definitely_set("((old first) second)")
}

test "a block with no other parts passes each of its points outward" {
  var map = Words.new()
  map.begin_block("outer try", has_handlers: true)
  map.set("k", "a")
  map.may_fail("p1")
  map.begin_block("inner")
  for value in ["b", "c"] {
    map.set("k", value)
    map.may_fail(value)
  }

  map.end_block(both)
  map.next_handler("catch", both)
  expect map.get("k") == :definitely_set("((a b) c)")
}

test "with no block, a failure goes nowhere" {
  var map = Numbers.new()
  map.set("k", 1)
  map.may_fail("p")
  expect not map.is_dead
  map.must_fail("q")
  expect map.is_dead and map.get("k") == :definitely_set(1)
}

type BlockCall = next_handler | end_block

test "a block's call panics in a fork, even if that's inside a handler" {
  sim.allow_panics(1)
  call = each(BlockCall.all)
  is_in_handler = each(false, true)
  expect tasks.isolated(() => {
    var map = Numbers.new()
    map.fork("if")
    if is_in_handler {
      map.begin_block("try", has_handlers: true)
      map.next_handler("catch", larger)
      map.fork("inner if")
    }

    match call {
      :next_handler => map.next_handler("catch", larger)
      :end_block => _ = map.end_block(larger)
    }
  }) fails tasks.StopReport { .. }
}

type BodyMistake =
  | unpromised_handler
  | end_before_handler
  | next_branch_of_block
  | join_of_block
  | join_pass_of_block
  | jump_to_block

test "ending a block's body out of order, or as if it were a fork's branch, panics" {
  sim.allow_panics(1)
  mistake = each(BodyMistake.all)
  expect tasks.isolated(() => {
    var map = Numbers.new()
    map.fork("if")
    map.begin_block("try", has_handlers: mistake is not :unpromised_handler)
    match mistake {
      :unpromised_handler => map.next_handler("catch", larger)
      :end_before_handler => _ = map.end_block(larger)
      :next_branch_of_block => map.next_branch("else")
      :join_of_block => _ = map.join(larger)
      :join_pass_of_block => _ = map.join_pass("skipped", larger)
      :jump_to_block => map.jump_to_join(map.depth(), "break")
    }
  }) fails tasks.StopReport { .. }
}

// Walks a body that sets "x" to 5 and may fail, inside a fork or a block that then ends.
fn set_and_fail_inside(edit map: Numbers, around: Str) {
  has_cleanup = around == "block with a cleanup"
  if around.starts_with("fork") {
    map.fork("ok")
  } else {
    map.begin_block("ok", false, has_cleanup)
  }

  map.set("x", 5)
  map.may_fail("first")
  if around.starts_with("fork") {
    map.next_branch("exit")
    if around == "fork with a dead branch" { map.mark_dead() }
    map.join(not_needed)
  } else {
    while has_cleanup and map.next_cleanup("finally", not_needed) {}
    map.end_block(not_needed)
  }
}

fn not_needed(_key: Text, _a: Int, _b: Int) -> Int { panic("the rule isn't needed") }

test "two points in a row that see one edit offer it once, though a join lies between them" {
  around = each("fork with a dead branch", "fork", "block", "block with a cleanup")
  var map = Numbers.new()
  map.begin_block("try", has_handlers: true)
  set_and_fail_inside(edit map, around)
  map.may_fail("second")
  map.next_handler("catch", not_needed)
  if around == "fork" {
    expect map.get("x") == :possibly_set(5) and map.blame("x").missing_in == ["exit"]
  } else {
    expect map.get("x") == :definitely_set(5)
  }
}

test "setting a key to the value that it has is a new edit, and so is copying to it" {
  var map = Numbers.new()
  map.begin_block("try", has_handlers: true)
  set_and_fail_inside(edit map, "fork with a dead branch")
  if each(false, true) {
    map.set("x", 5)
  } else {
    map.copy_key("x", "y")
    map.copy_key("y", "x")
  }

  map.may_fail("second")
  map.next_handler("catch", total)
  expect map.get("x") == :definitely_set(10)
}

test "a handler that does nothing offers the body's edit a second time" {
  var map = Numbers.new()
  map.begin_block("try", has_handlers: true)
  map.set("x", 5)
  map.may_fail("p")
  map.next_handler("catch", not_needed)
  map.end_block(total)
  expect map.get("x") == :definitely_set(10)
}

test "two points offer one edit twice if another edit's point lies between them" {
  var map = Numbers.new(), calls = List<(Int, Int)>()
  map.begin_block("try", has_handlers: true)
  map.set("x", 5)
  map.may_fail("first")
  map.fork("if")
  map.set("x", 7)
  map.must_fail("second")
  map.next_branch("else")
  map.join(not_needed)
  map.may_fail("third")
  map.next_handler("catch", (_key, a, b) => {
    calls.push((a, b))
    a + b
  })

  expect map.get("x") == :definitely_set(17) and map.blame("x").set_by == ["try", "if"]
  expect calls == [(5, 7), (12, 5)]
}
