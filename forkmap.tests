import sim
import tasks
import ./tests/helpers { Conflict, Numbers, Words, both, jump_if, must_agree, total }
import ./tests/walks { larger }

test "without a fork, it's a plain map" {
  var map = Words.new()
  map.set("name", "Ann")
  map.set("age", "30")
  map.set("town", "Ely")
  map.unset("age")
  expect map.get("name") == :definitely_set("Ann") and map.get("name").value() == "Ann"
  expect map.get("age") == :unset and map.get("pet").value() is none
  expect map.keys() == ["name", "town"]
}

test "a key is definitely set only if every branch has it" {
  var map = Words.new()
  for key in ["untouched", "changed", "removed once", "removed twice"] { map.set(key, "old") }

  map.fork("if")
  for key in ["changed", "set once", "set twice"] { map.set(key, "if") }
  map.unset("removed twice")
  map.next_branch("else")
  map.set("set twice", "else")
  for key in ["removed once", "removed twice"] { map.unset(key) }
  examined = map.join(both)

  expect map.get("untouched") == :definitely_set("old")
  expect map.get("changed") == :definitely_set("(old if)")
  expect map.get("set twice") == :definitely_set("(if else)")
  expect map.get("set once") == :possibly_set("if")
  expect map.get("removed once") == :possibly_set("old")
  expect map.get("removed twice") == :unset
  expect examined == ["changed", "set once", "set twice", "removed twice", "removed once"]
}

test "a branch starts from the map as it was at the fork" {
  var map = Words.new()
  map.set("name", "Ann")
  map.fork("if")
  map.unset("name")
  map.set("pet", "cat")
  map.next_branch("else")
  expect map.get("name") == :definitely_set("Ann") and map.keys() == ["name"]
}

test "the rule gets the old value first and once, and then the branches' values in order" {
  var map = Words.new()
  map.set("size", "old")
  map.fork("small")
  map.set("size", "s")
  map.next_branch("no answer")
  map.next_branch("large")
  map.set("size", "l")
  map.next_branch("refused")
  map.join(both)
  expect map.get("size") == :definitely_set("((old s) l)")
}

test "what an inner join leaves possibly set stays that way in the outer join" {
  var map = Words.new()
  map.fork("adult")
  map.fork("employed")
  expect map.depth() == 2
  map.set("income", "wage")
  map.next_branch("not employed")
  map.join(both)
  map.next_branch("child")
  map.set("income", "pocket money")
  map.join(both)
  expect map.get("income") == :possibly_set("(wage pocket money)") and map.depth() == 0
}

test "if the rule fails, the map is as it was before the fork" {
  var map = Words.new()
  map.set("age", "number")
  map.fork("if")
  map.set("name", "text")
  map.set("age", "text")
  map.next_branch("else")
  expect map.join(must_agree) fails Conflict { key: "age" }
  expect map.depth() == 0 and map.keys() == ["age"] and map.get("age") == :definitely_set("number")
}

test "a dead branch contributes nothing, whether its edits come before or after the mark" {
  var map = Words.new()
  map.set("name", "Ann")
  map.fork("refuses")
  map.unset("name")
  map.mark_dead()
  map.set("age", "unknown")
  map.set("reason", "private")
  expect map.is_dead and map.get("reason") == :definitely_set("private")
  map.next_branch("answers")
  expect not map.is_dead
  map.set("age", "30")

  expect map.join(both) == ["age"]
  expect map.get("age") == :definitely_set("30") and map.get("name") == :definitely_set("Ann")
  expect map.get("reason") == :unset and not map.is_dead
}

test "if no branch finishes, the branch around them is dead" {
  var map = Words.new()
  map.fork("outer if")
  map.fork("inner if")
  map.set("age", "inner")
  map.mark_dead()
  map.next_branch("inner else")
  map.mark_dead()
  expect map.join(both).is_empty()
  expect map.is_dead and map.get("age") == :unset

  map.next_branch("outer else")
  map.set("age", "outer")
  map.join(both)
  expect not map.is_dead and map.get("age") == :definitely_set("outer")
}

test "a fork inside a dead branch doesn't revive it, or call the rule" {
  var map = Words.new()
  map.mark_dead()
  map.fork("if")
  map.set("age", "number")
  map.next_branch("else")
  expect map.is_dead
  map.set("age", "text")
  map.join(must_agree)
  expect map.is_dead and map.get("age") == :unset
}

test "a loop takes as many passes as a value needs to spread, and one more to see that it has" {
  var map = Numbers.new(), changes = List<Bool>()
  for (key, value) in [("a", 0), ("b", 0), ("c", 7)] { map.set(key, value) }
  for _ in 0..4 {
    map.fork("body")
    map.set("a", map.get("b").value() else panic("b is set"))
    map.set("b", map.get("c").value() else panic("c is set"))
    map.set("local", 1)
    changes.push(map.join_pass("skipped", larger))
  }

  expect changes == [true, true, false, false]
  expect map.get("a") == :definitely_set(7) and map.get("local") == :possibly_set(1)
  expect map.blame("local") == Blame { set_by: ["body"], missing_in: ["skipped"] }
}

test "a pass that only makes a key less certain has changed something" {
  var map = Words.new()
  map.set("name", "Ann")
  map.fork("body")
  map.unset("name")
  expect map.join_pass("skipped", both)
  expect map.get("name") == :possibly_set("Ann")
}

test "a pass that never finishes changes nothing, and the code after the loop is still reached" {
  var map = Words.new()
  map.fork("body")
  map.set("name", "Ann")
  map.mark_dead()
  expect not map.join_pass("skipped", both)
  expect not map.is_dead and map.get("name") == :unset
}

test "if the rule fails in a pass, the map is as it was before that pass" {
  var map = Words.new()
  map.set("age", "number")
  map.fork("body")
  map.set("name", "text")
  map.set("age", "text")
  expect map.join_pass("skipped", must_agree) fails Conflict { key: "age" }
  expect map.depth() == 0 and map.keys() == ["age"] and map.get("age") == :definitely_set("number")
}

test "a break carries the edits of every branch around it to the end of the loop" {
  var map = Numbers.new()
  map.set("lock", 1)
  map.fork("loop")
  end_of_loop = map.depth()
  loop {
    map.fork("body")
    map.unset("lock")
    map.fork("if")
    map.set("error", 1)
    map.jump_to_join(end_of_loop, "break")
    expect map.is_dead
    map.next_branch("else")
    map.join(larger)
    expect map.get("error") == :unset
    map.set("lock", 1)
    if not map.join_pass("skipped", larger) { break }
  }

  expect map.get("lock") == :definitely_set(1)
  map.join(larger)
  expect map.get("lock") == :possibly_set(1) and map.get("error") == :possibly_set(1)
  expect map.blame("lock").missing_in == ["body"]
}

test "a jump from a dead branch contributes nothing" {
  var map = Words.new()
  map.fork("if")
  map.set("name", "Ann")
  map.mark_dead()
  map.jump_to_join(1, "break")
  map.next_branch("else")
  map.join(both)
  expect map.get("name") == :unset
}

test "if the rule fails, a branch that had jumped out of that fork still gets to the outer join" {
  var map = Words.new()
  map.set("age", "number")
  map.fork("loop")
  map.fork("if")
  map.set("error", "text")
  map.jump_to_join(1, "break")
  map.next_branch("else if")
  map.set("age", "text")
  map.next_branch("else")
  expect map.join(must_agree) fails Conflict { key: "age" }
  expect map.depth() == 1 and not map.is_dead and map.keys() == ["age"]

  expect map.join(must_agree) == ["error"]
  expect map.get("error") == :possibly_set("text") and map.get("age") == :definitely_set("number")
  expect map.blame("error") == Blame { set_by: ["if"], missing_in: ["loop"] }
}

test "if the rule fails, a branch that had jumped to that fork is dropped with the others" {
  var map = Words.new()
  map.set("age", "number")
  map.fork("outer")
  map.fork("loop")
  map.fork("if")
  map.set("age", "text")
  map.set("error", "text")
  map.jump_to_join(2, "break")
  map.next_branch("else")
  map.join(must_agree)
  expect map.join(must_agree) fails Conflict { key: "age" }

  expect map.join(must_agree).is_empty()
  expect map.keys() == ["age"] and map.get("age") == :definitely_set("number")
}

test "a jump's value goes to the rule before that of the branch that it left, which ends later" {
  var map = Words.new()
  map.fork("loop")
  map.set("size", "loop")
  map.fork("if")
  map.set("size", "break")
  map.jump_to_join(1, "break")
  map.next_branch("else")
  map.join(both)
  map.join(both)
  expect map.get("size") == :definitely_set("(break loop)")
}

test "a jump and the branch that it left each give the rule the edit that they share" {
  var map = Numbers.new()
  map.fork("loop")
  map.set("x", 5)
  jump_if(edit map, 1, "break")
  map.join(total)
  expect map.get("x") == :definitely_set(10)
}

type CallWithoutFork = next_branch | join | join_pass | jump_to_depth_zero | jump_past_the_depth

test "a call that has no fork to act on panics" {
  sim.allow_panics(1)
  call = each(CallWithoutFork.all)
  expect tasks.isolated(() => {
    var map = Words.new()
    match call {
      :next_branch => map.next_branch("else")
      :join => _ = map.join(both)
      :join_pass => _ = map.join_pass("skipped", both)
      :jump_to_depth_zero => map.jump_to_join(map.depth(), "break")
      :jump_past_the_depth => map.jump_to_join(map.depth() + 1, "break")
    }
  }) fails tasks.StopReport { .. }
}

test "keys are listed in the order that they reach the current branch" {
  var map = Words.new()
  map.set("name", "Ann")
  map.fork("loop")
  map.fork("if")
  map.set("age", "30")
  map.next_branch("else")
  map.set("error", "no age")
  map.jump_to_join(1, "break")
  map.join(both)
  expect map.join(both) == ["error", "age"]
  expect map.keys() == ["name", "error", "age"]
}

test "values are compared with ==, so a pass that touches a NaN always reports a change" {
  var map = ForkMap<Text, F64, Text>.new()
  map.set("ratio", 0.0 / 0.0)
  map.fork("body")
  map.set("ratio", 0.0 / 0.0)
  expect map.join_pass("skipped", (_key, a, _b) => a)
}

type Exact { number: F64 }

Exact is Equal {
  fn equals(self, other: Exact) -> Bool { @number.bits() == other.number.bits() }
}

test "a pass uses the value's own equals, by which a NaN can settle and a zero's sign can count" {
  var map = ForkMap<Text, Exact, Text>.new(), changes = List<Bool>()
  map.set("ratio", Exact { number: 0.0 })
  for number in [-0.0, 0.0 / 0.0, 0.0 / 0.0] {
    map.fork("body")
    map.set("ratio", Exact { number })
    changes.push(map.join_pass("skipped", (_key, a, b) => Exact {
      number: min(a.number, b.number),
    }))
  }

  expect changes == [true, true, false]
}
