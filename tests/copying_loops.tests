// Tests who's blamed after a loop that copies keys, and how many passes it takes.
import forkmap { Blame }
import ./helpers { Numbers }
import ./walks { larger, repeat, set_if }

fn copy_then_set(edit map: Numbers) {
  map.copy_key("x", "y")
  map.set("x", 2)
}

test "skipping a loop isn't blamed for a copy whose target was set before the loop" {
  var map = Numbers.new()
  map.set("y", 1)
  repeat(edit map, "body", "skip", copy_then_set)
  expect map.get("y") == :possibly_set(2) and map.get("x") == :possibly_set(2)
  expect map.blame("y") == Blame { set_by: ["body"], missing_in: ["body"] }
  expect map.blame("x").missing_in == ["skip"]

  map.copy_key("x", "z")
  expect map.blame("z").missing_in == ["skip"]
}

test "skipping a loop is blamed for a copy whose target wasn't set before the loop" {
  var map = Numbers.new()
  repeat(edit map, "body", "skip", copy_then_set)
  expect map.blame("y").missing_in == ["body", "skip"]
}

test "such a copy keeps the blame that its source had before the loop" {
  var map = Numbers.new()
  map.set("y", 1)
  set_if(edit map, ["x"], "adult", "child")
  repeat(edit map, "body", "skip", copy_then_set)
  expect map.get("y") == :possibly_set(2)
  expect map.blame("y") == Blame { set_by: ["adult", "body"], missing_in: ["child"] }
  expect map.blame("x").missing_in == ["child", "skip"]
}

test "a key that may come from either the source or its copy is blamed on the skip" {
  sources = each(["x", "y"], ["y", "x"])
  var map = Numbers.new()
  map.set("y", 1)
  repeat(edit map, "body", "skip", copy_then_set)
  map.fork("if")
  map.copy_key(sources[0], "z")
  map.next_branch("else")
  map.copy_key(sources[1], "z")
  map.join(larger)
  expect map.blame("z").missing_in == ["body", "skip"]
}

test "the body is blamed if the skip was the only one to blame, and otherwise it isn't" {
  earlier_skips = each<List<Text>>(["skip"], ["other"], ["skip", "other"], ["other", "skip"])
  var map = Numbers.new()
  for skipped in earlier_skips { repeat(edit map, "body", skipped, body => body.set("x", 2)) }
  map.set("y", 1)
  repeat(edit map, "body", "skip", body => body.copy_key("x", "y"))
  expect map.blame("y").missing_in == if earlier_skips.has("other") { ["other"] } else { ["body"] }
}

test "if the body has several branches, one that goes without the key is blamed" {
  var map = Numbers.new()
  repeat(edit map, "body", "skip", body => body.set("x", 2))
  map.set("y", 1)
  repeat(edit map, "body", "skip", body => {
    body.set("y", 1)
    body.next_branch("copies")
    body.copy_key("x", "y")
    body.next_branch("asks")
    body.set("y", 1)
  })

  expect map.blame("y").missing_in == ["copies"]
}

test "an inner loop's skip isn't blamed for a copy, though an earlier outer pass skipped it" {
  var map = Numbers.new()
  repeat(edit map, "body", "outer skip", outer => {
    outer.set("y", 1)
    repeat(edit outer, "body", "skip", copy_then_set)
    expect not outer.blame("y").missing_in.has("skip")
  })

  expect map.blame("y").missing_in == ["body", "outer skip"]
}

test "inside the body, and for a failure out of it, the skip may stand for no pass yet" {
  var map = Numbers.new()
  map.set("y", 1)
  map.begin_block("try", has_handlers: true)
  repeat(edit map, "body", "skip", body => {
    copy_then_set(edit body)
    body.may_fail("fails")
  })

  expect map.blame("y").missing_in == ["body"]
  map.next_handler("catch", larger)
  expect map.blame("y").missing_in == ["body", "skip"]
}

test "a loop goes on until a branch that unsets a copy's source is blamed for the copy" {
  var map = Numbers.new()
  set_if(edit map, ["a", "b"], "adult", "child")
  repeat(edit map, "body", "skip", body => {
    body.copy_key("b", "a")
    body.fork("logout")
    body.unset("b")
    body.next_branch("stay")
    body.join(larger)
  })

  expect map.get("a") == :possibly_set(1) and map.blame("a").set_by == ["adult"]
  expect map.blame("a").missing_in.sorted() == ["child", "logout", "skip", "stay"]
}

test "a loop goes on until blame has come through two copies" {
  var map = Numbers.new()
  set_if(edit map, ["a", "b"], "A", "B")
  set_if(edit map, ["c"], "C", "D")
  repeat(edit map, "body", "skip", body => {
    body.copy_key("b", "a")
    body.copy_key("c", "b")
  })

  expect map.get("a") == :possibly_set(1)
  expect map.blame("a") == Blame { set_by: ["A", "C"], missing_in: ["B", "D", "skip"] }
}

test "a loop that passes keys around a ring ends, with all of their blame on each" {
  size = each(2, 3, 10, 60)
  keys = List.filled_by(size, at => "{at}")
  var map = Numbers.new()
  for key in keys + ["spare"] { set_if(edit map, [key], key, "unset") }
  repeat(edit map, "body", "skip", body => {
    body.copy_key(keys[0], "spare")
    for at in 1..size { body.copy_key(keys[at], keys[at - 1]) }
    body.copy_key("spare", keys[size - 1])
  })

  for key in keys {
    expect map.blame(key) == Blame { set_by: keys, missing_in: ["unset", "skip"] }
  }
}

test "a loop that copies only takes another pass if a source's blame has grown" {
  var map = Numbers.new()
  set_if(edit map, ["x", "y"], "adult", "child")
  expect repeat(edit map, "body", "skip", body => body.copy_key("x", "y")) == 1
  map.set("x", 2)
  map.set("y", 2)
  expect repeat(edit map, "body", "skip", copy_then_set) == 2
  expect repeat(edit map, "body", "skip", copy_then_set) == 1
}
