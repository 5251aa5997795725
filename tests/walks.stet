// A rule, a decision and a loop for the tests, and for the timing scripts in test/. A script can't
// import a .tests file, so these aren't in helpers.tests.
import forkmap { ForkMap }

pub fn larger<K>(_key: K, a: Int, b: Int) -> Int { max(a, b) }

// Walks a fork whose first branch sets these keys, and whose second does nothing.
pub fn set_if<K: Key + Copy + Owned, Label: Key + Copy + Owned>(
  edit map: ForkMap<K, Int, Label>,
  keys: [K],
  take setter: Label,
  take other: Label,
  value: Int = 1,
) {
  map.fork(setter)
  for key in keys { map.set(key, value) }
  map.next_branch(other)
  map.join(larger)
}

// Walks a loop until a pass reports no change, and returns the number of passes.
pub fn repeat<K: Key + Copy + Owned, Label: Key + Copy + Owned>(
  edit map: ForkMap<K, Int, Label>,
  body: Label,
  skipped: Label,
  walk: fn(edit ForkMap<K, Int, Label>),
) -> ignorable Int {
  var pass_count = 0
  loop {
    pass_count += 1
    map.fork(body)
    walk(edit map)
    if not map.join_pass(skipped, larger) { return pass_count }
  }
}
