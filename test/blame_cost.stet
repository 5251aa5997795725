// Checks that asking for blame costs about as much as walking the script did, at most. It fails if
// that takes ten times as long and a second more, which quadratic code does at a few thousand keys.
import forkmap { Blame, ForkMap }

type Numbers = ForkMap<Int, Int, Text>

data Failed { case: Text, count: Int, is_right: Bool, walking: Duration, asking: Duration }

fn larger(_key: Int, a: Int, b: Int) -> Int { max(a, b) }

fn keys_before_points(edit map: Numbers, count: Int) {
  map.begin_block("try", has_handlers: true)
  map.may_fail("open")
  for key in 0..count { map.set(key, 1) }
  for point in 0..count { map.may_fail("point {point}") }
  map.next_handler("catch", larger)
}

fn is_each_missing_in_open(map: Numbers, count: Int) -> Bool {
  for key in 0..count {
    if map.blame(key) != Blame { set_by: ["try"], missing_in: ["open"] } { return false }
  }

  true
}

// The size doubles up to 100,000, so that slow code fails before it runs out of memory.
fn timed(case: Str, walk: fn(edit Numbers, Int), ask: fn(Numbers, Int) -> Bool) {
  for halvings in reverse 0..6 {
    count = 100_000 >> halvings
    var map = Numbers.new()
    start = Clock.monotonic()
    walk(edit map, count)
    walking = Clock.monotonic() - start
    is_right = ask(map, count)
    asking = Clock.monotonic() - start - walking
    if halvings == 0 { Console.print("{case}: {walking} to walk, {asking} to ask") }
    if not is_right or asking > walking * 10 + 1s {
      fail Failed { case, count, is_right, walking, asking }
    }
  }
}

fn main() {
  timed("a warning for each key", keys_before_points, is_each_missing_in_open)
}
