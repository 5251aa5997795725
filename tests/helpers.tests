// The maps, rules and steps that several test files use. walks.stet has those that scripts use too.
import forkmap { ForkMap }
import ./walks { larger }

pub type Numbers = ForkMap<Text, Int, Text>
pub type Words = ForkMap<Text, Text, Text>

pub data Conflict { key: Text }

pub fn must_agree<V: Copy + Equal>(key: Text, a: V, b: V) -> V {
  if a != b { fail Conflict { key } }
  a
}

// The result shows each call of the rule, and the order of its arguments.
pub fn both(_key: Text, a: Text, b: Text) -> Text { "({a} {b})" }

// The result shows a value that the rule was given twice.
pub fn total(_key: Text, a: Int, b: Int) -> Int { a + b }

// Walks `file = open(); data = read()`, where both calls may fail.
pub fn open_and_read(edit map: Numbers) {
  map.may_fail("open")
  map.set("file", 1)
  map.may_fail("read")
  map.set("data", 2)
}

// Walks a fork whose first branch jumps to the fork at this depth, and whose second does nothing.
pub fn jump_if(edit map: Numbers, depth: Size, label: Text) {
  map.fork("if")
  map.jump_to_join(depth, label)
  map.next_branch("else")
  map.join(larger)
}
