// README.md's example of copying a key.
import forkmap { ForkMap }

// if adult { license = 1 }; id = license
fn main() {
  var known = ForkMap<Text, Int, Text>.new()
  known.fork("adult")
  known.set("license", 1)
  known.next_branch("child")
  known.join((_key, a, b) => max(a, b))

  known.copy_key("license", "id")

  Console.print("{known.get("id")}")                          // possibly_set(1)
  Console.print("{known.blame("id").missing_in.join(", ")}")  // child
}
