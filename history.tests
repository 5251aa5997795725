import ./tests/helpers { Numbers, jump_if }
import ./tests/walks { larger, repeat, set_if }

test "the innermost branches are blamed, and a dead one isn't" {
  var map = Numbers.new()
  map.fork("member")
  set_if(edit map, ["age"], "willing", "not willing")
  map.next_branch("guest")
  map.set("age", 2)
  map.next_branch("banned")
  map.mark_dead()
  map.join(larger)
  expect map.blame("age") == Blame { set_by: ["willing", "guest"], missing_in: ["not willing"] }
}

test "blame lasts through later decisions, until the key is set again" {
  var map = Numbers.new()
  set_if(edit map, ["age"], "driver", "not driver")
  set_if(edit map, ["age"], "voter", "not voter")
  expect map.blame("age")
    == Blame { set_by: ["driver", "voter"], missing_in: ["not driver", "not voter"] }

  map.set("age", 3)
  expect map.blame("age") == Blame { set_by: [], missing_in: [] }
}

test "a branch that unsets a key is blamed, and one that keeps it isn't" {
  var map = Numbers.new()
  map.set("age", 1)
  map.fork("keeps")
  map.next_branch("withdraws")
  map.unset("age")
  map.join(larger)
  expect map.blame("age") == Blame { set_by: [], missing_in: ["withdraws"] }
  expect map.blame("never mentioned") == Blame { set_by: [], missing_in: [] }
}

test "a label that several branches have is given once" {
  var map = Numbers.new()
  for _ in 0..3 { set_if(edit map, ["age"], "driver", "not driver") }
  expect map.blame("age") == Blame { set_by: ["driver"], missing_in: ["not driver"] }
}

// Each round doubles the number of ways to reach the first join.
test "a history that several branches share is only read once" {
  var map = Numbers.new()
  for _ in 0..100 {
    map.fork("left")
    set_if(edit map, ["age"], "driver", "not driver")
    map.next_branch("right")
    set_if(edit map, ["age"], "voter", "not voter")
    map.join(larger)
  }

  expect map.blame("age").set_by == ["driver", "voter"]
}

test "skipping a loop isn't blamed for a key that was set before it, and that its body unsets" {
  var map = Numbers.new()
  map.set("age", 1)
  repeat(edit map, "body", "skipped", body => body.unset("age"))
  expect map.get("age") == :possibly_set(1)
  expect map.blame("age").missing_in == ["body"]
}

test "skipping a loop is blamed for a key that may have been missing before it" {
  var map = Numbers.new()
  set_if(edit map, ["age"], "driver", "not driver")
  repeat(edit map, "body", "skipped", body => body.set("age", 2))
  expect map.blame("age").missing_in == ["not driver", "skipped"]
}

// while true { if done { break }; x = 1 }
test "a loop that can only be left by a break still has its skip blamed" {
  var map = Numbers.new()
  map.fork("loop")
  repeat(edit map, "body", "skip", body => {
    jump_if(edit body, 1, "break")
    body.set("x", 1)
  })

  map.mark_dead()
  map.join(larger)
  expect not map.is_dead and map.get("x") == :possibly_set(1)
  expect map.blame("x") == Blame { set_by: ["body"], missing_in: ["break", "skip"] }
}

// Returns a map in which "a" was set, and then a loop with the skip "S" unset it.
fn after_loop_that_unsets() -> Numbers {
  var map = Numbers.new()
  map.set("a", 1)
  repeat(edit map, "f", "S", body => body.unset("a"))
  map
}

// Walks one pass of a loop whose body is that loop again, and returns whether it reports a change.
fn pass_around_loop(edit map: Numbers, inner_skip: Text) -> Bool {
  map.fork("body")
  repeat(edit map, "f", inner_skip, body => body.unset("a"))
  map.join_pass("T", larger)
}

test "a settled pass adds no blame if a loop has its own skip label at each place" {
  var map = after_loop_that_unsets()
  for _ in 0..2 {
    expect not pass_around_loop(edit map, "S2")
    expect map.get("a") == :possibly_set(1)
    expect map.blame("a") == Blame { set_by: [], missing_in: ["f", "S2", "T"] }
  }
}

test "a pass reports no change if an inner loop reuses an earlier loop's skip label" {
  var map = after_loop_that_unsets()
  expect not pass_around_loop(edit map, "S")
  expect map.blame("a").missing_in == ["f", "T"]
}
