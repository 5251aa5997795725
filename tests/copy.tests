// Tests copying one key to another.
import forkmap { Blame }
import ./helpers { Numbers }
import ./walks { larger, set_if }

test "a copy of a key that's possibly set names the branches behind that key" {
  var map = Numbers.new()
  set_if(edit map, ["license"], "adult", "child")
  map.copy_key("license", "id")
  for key in ["license", "id"] {
    expect map.get(key) == :possibly_set(1)
    expect map.blame(key) == Blame { set_by: ["adult"], missing_in: ["child"] }
  }
}

test "a copy replaces the target's blame, and a later edit to either key leaves the other alone" {
  var map = Numbers.new()
  map.fork("card")
  map.set("pay", 3)
  map.next_branch("cash")
  map.set("pay", 5)
  map.set("total", 9)
  map.join(larger)
  map.copy_key("pay", "total")
  map.set("pay", 0)
  expect map.get("total") == :definitely_set(5)
  expect map.blame("total") == Blame { set_by: ["card", "cash"], missing_in: [] }

  map.copy_key("total", "receipt")
  map.unset("receipt")
  expect map.get("total") == :definitely_set(5)
}

test "copying a key that's unset unsets the target" {
  var map = Numbers.new()
  map.set("user", 1)
  map.set("owner", 2)
  map.fork("logout")
  map.unset("user")
  map.join(larger)
  map.copy_key("user", "owner")
  expect map.get("owner") == :unset and map.keys().is_empty()
  expect map.blame("owner") == Blame { set_by: [], missing_in: ["logout"] }
}

test "a copy touches its target and not its source, and its branch isn't blamed" {
  var map = Numbers.new(), calls = List<(Int, Int)>()
  set_if(edit map, ["license"], "adult", "child")
  map.fork("reuse")
  map.copy_key("license", "id")
  map.next_branch("ask")
  expect map.get("id") == :unset
  map.set("id", 7)
  touched = map.join((_key, a, b) => {
    calls.push((a, b))
    max(a, b)
  })

  expect touched == ["id"] and calls == [(1, 7)]
  expect map.get("id") == :possibly_set(7)
  expect map.blame("id") == Blame { set_by: ["adult", "ask"], missing_in: ["child"] }
}

test "a loop takes a pass for each copy that a value goes through" {
  var map = Numbers.new(), changes = List<Bool>()
  for (key, value) in [("a", 1), ("b", 2), ("c", 3)] { map.set(key, value) }
  for _ in 0..3 {
    map.fork("body")
    map.copy_key("b", "a")
    map.copy_key("c", "b")
    changes.push(map.join_pass("skipped", larger))
  }

  expect changes == [true, true, false]
  for key in ["a", "b", "c"] { expect map.get(key) == :definitely_set(3) }
}

test "a failure point sees a copy" {
  var map = Numbers.new()
  set_if(edit map, ["license"], "adult", "child")
  map.begin_block("try", has_handlers: true)
  map.set("id", 4)
  map.may_fail("first")
  map.copy_key("license", "id")
  map.may_fail("second")
  map.set("id", 6)
  map.next_handler("catch", larger)
  expect map.get("id") == :possibly_set(4)
  expect map.blame("id") == Blame { set_by: ["adult", "try"], missing_in: ["child"] }
}

test "copying a key onto itself doesn't touch it" {
  var map = Numbers.new()
  map.set("k", 1)
  map.fork("copies")
  for key in ["k", "never set"] { map.copy_key(key, key) }
  map.next_branch("doesn't")
  expect map.join((_key, _a, _b) => panic("the rule isn't needed")).is_empty()
  expect map.get("k") == :definitely_set(1)
}

test "blame comes through a long chain of copies" {
  var map = Numbers.new()
  set_if(edit map, ["license"], "adult", "child")
  map.copy_key("license", "1")
  for at in 1..100_000 { map.copy_key("{at}", "{at + 1}") }
  expect map.get("100000") == :possibly_set(1)
  expect map.blame("100000") == Blame { set_by: ["adult"], missing_in: ["child"] }
}

test "copies of two keys from the same join keep the blame of both" {
  var map = Numbers.new()
  map.fork("car")
  map.set("license", 1)
  map.next_branch("plane")
  map.set("passport", 2)
  map.join(larger)

  map.fork("home")
  map.copy_key("license", "id")
  map.next_branch("abroad")
  map.copy_key("passport", "id")
  map.join(larger)
  expect map.blame("id") == Blame { set_by: ["car", "plane"], missing_in: ["car", "plane"] }
}

test "a branch that copies a key which is unset with nobody to blame is blamed itself" {
  var map = Numbers.new()
  map.set("id", 1)
  map.unset("withdrawn")
  map.fork("copies")
  map.copy_key(each("never set", "withdrawn"), "id")
  map.next_branch("keeps")
  map.join(larger)
  expect map.get("id") == :possibly_set(1)
  expect map.blame("id") == Blame { set_by: [], missing_in: ["copies"] }
}

test "a copy of a value from outside any fork has no branch to name" {
  var map = Numbers.new()
  map.set("license", 1)
  map.fork("copies")
  map.copy_key("license", "id")
  map.next_branch("doesn't")
  map.join(larger)
  expect map.blame("id") == Blame { set_by: [], missing_in: ["doesn't"] }
}

test "skipping a loop is blamed for a copy, even if its source has just been through that loop" {
  var map = Numbers.new()
  map.set("license", 1)
  map.fork("revokes")
  map.unset("license")
  _ = map.join_pass("skipped", larger)
  map.copy_key("license", "id")
  expect map.blame("id") == map.blame("license")

  map.fork("asks")
  map.set("id", 2)
  _ = map.join_pass("skipped", larger)
  expect map.blame("id") == Blame { set_by: ["asks"], missing_in: ["revokes", "skipped"] }
}
