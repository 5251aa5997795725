// README.md's example of a guarded block, and the two recipes that it points to.
import forkmap { ForkMap }

type Known = ForkMap<Text, Int, Text>

fn larger(_key: Text, a: Int, b: Int) -> Int { max(a, b) }

// try { file = open(); data = read() } catch { data = 0 } finally { closed = 1 }
fn try_catch_finally() {
  var known = Known.new()
  known.begin_block("try", has_handlers: true, has_cleanup: true)
  known.may_fail("open")
  known.set("file", 1)
  known.may_fail("read")
  known.set("data", 2)

  known.next_handler("catch", larger)
  known.set("data", 0)

  while known.next_cleanup("finally", larger) { known.set("closed", 1) }
  known.end_block(larger)

  Console.print("{known.get("data")}")                          // definitely_set(2)
  Console.print("{known.get("file")}")                          // possibly_set(1)
  Console.print("{known.blame("file").missing_in.join(", ")}")  // open
}

// try { if cached { return } } finally { closed = 1 }; saved = 1
fn return_through_cleanup() {
  var known = Known.new()
  known.fork("function")
  function = known.depth()

  known.begin_block("try", has_cleanup: true)
  known.fork("cached")
  known.jump_to_join(function, "return")
  known.next_branch("not cached")
  known.join(larger)
  while known.next_cleanup("finally", larger) { known.set("closed", 1) }  // It's walked twice.
  known.end_block(larger)

  known.set("saved", 1)
  known.join(larger)

  Console.print("{known.get("closed")}")                         // definitely_set(1)
  Console.print("{known.blame("saved").missing_in.join(", ")}")  // return
}

// try { try { data = read() } catch Timeout { data = 0 } } catch { … }
fn catch_only_some() {
  var known = Known.new()
  known.begin_block("outer try", has_handlers: true)

  known.begin_block("try", has_handlers: true)
  known.may_fail("read")
  known.set("data", 2)
  known.next_handler("timeout", larger)
  known.set("data", 0)
  known.next_handler("any other failure", larger)
  known.must_fail("not caught")
  known.end_block(larger)
  Console.print("{known.get("data")}")  // definitely_set(2)

  known.next_handler("outer catch", larger)
  Console.print("{known.is_dead} {known.get("data")}")  // false unset
  known.end_block(larger)
}

fn main() {
  try_catch_finally()
  return_through_cleanup()
  catch_only_some()
}
