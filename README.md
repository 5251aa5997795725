# forkmap

A map that forks for each branch of a decision and rejoins the branches with your rule. It's for a checker that walks a script or a questionnaire, and has to know what's true after an if-else, whichever way it went. Each key comes out as definitely set, possibly set or unset, with the branches responsible.

Add it to a Stet project with `stet add DIR local/forkmap`, where DIR is this folder.

```stet
import local/forkmap { ForkMap }

fn main() {
  // The types are those of the keys, the values and the branches' labels.
  var known = ForkMap<Text, Int, Text>.new()

  known.fork("adult")
  known.set("fare", 10)
  known.set("license", 1)
  known.next_branch("child")
  known.set("fare", 4)
  known.next_branch("turned away")
  known.mark_dead()
  known.join((_key, a, b) => max(a, b))

  Console.print("{known.get("fare")}")  // definitely_set(10)
  Console.print("{known.get("license")}")  // possibly_set(1)
  Console.print("{known.blame("license").missing_in.join(", ")}")  // child
}
```

The map is always in one branch, which is the one that it reads and edits, so you walk a decision's branches one after another. To nest a decision, fork again inside a branch. An `if` with no `else` still needs a `next_branch` for the way that skips it. demo/main.stet is a whole checker, with nested decisions and a loop.

| Call | What it does |
|-|-|
| `set(key, value)`, `unset(key)` | Edits the current branch. |
| `copy_key(source, target)` | Gives `target` the status, value and blame that `source` has now. |
| `get(key)` | Returns `:definitely_set(value)`, `:possibly_set(value)` or `:unset`. |
| `blame(key)` | Returns `set_by`, the branches whose values the key may have, and `missing_in`, those that unset it or went without it. It names the innermost ones. |
| `keys()` | Lists the keys that are definitely or possibly set. |
| `fork(label)` | Starts a decision, and enters its first branch. |
| `next_branch(label)` | Ends that branch, and enters another that starts from the map as it was at the fork. |
| `mark_dead()` | Says that the current branch never finishes, as after a `return`. `is_dead` reads the mark. |
| `join(rule)` | Ends the last branch, joins those that finish, and returns the keys that they touched. |
| `join_pass(label, rule)` | Joins a loop's body with a branch that skips it, and returns whether to walk another pass. |
| `jump_to_join(depth, label)` | Sends the current branch to the join of a fork around it, as a `break` does. |
| `depth()` | Returns the number of open forks and blocks. |
| `begin_block(label, has_handlers, has_cleanup)` | Starts a guarded block, and enters its body. Both flags are false if they're left out. |
| `may_fail(label)`, `must_fail(label)` | Makes a failure point. The branch carries on after the first, and is dead after the second. |
| `next_handler(label, rule)` | Ends the body or a handler, and enters a handler that starts from the join of the body's points. |
| `next_cleanup(label, rule)` | Ends the current part of the block. If a walk of the cleanup is due, enters it and returns true. |
| `end_block(rule)` | Ends the block, goes on past it, and returns the keys that were touched on that way. |

`rule(key, a, b)` combines two of a key's values, and isn't called if there's only one. The value from before the fork comes first, and only once, if any finishing branch kept it. The others follow in the order that their branches ended, and a jump ends as soon as it's made.

If the rule fails, so does the join. The fork is over, all of its branches are dropped, and `get`, `blame` and `is_dead` answer as they did before it. But a jump isn't taken back. If one of those branches had jumped to an outer fork, its edits still arrive at that fork's join.

An edit outside any fork has no branch to name, so a key may have a value that `set_by` doesn't account for. To have those named too, put a fork with one branch around the whole script.

If no branch finishes, the branch around the fork is dead too. Nothing runs there, so test `is_dead` before you report a key as unset.

## Copying a key

This example is in demo/copy.stet, and `stet run demo/copy.stet` runs it.

```stet
// if adult { license = 1 }; id = license
var known = ForkMap<Text, Int, Text>.new()
known.fork("adult")
known.set("license", 1)
known.next_branch("child")
known.join((_key, a, b) => max(a, b))

known.copy_key("license", "id")

Console.print("{known.get("id")}")                          // possibly_set(1)
Console.print("{known.blame("id").missing_in.join(", ")}")  // child
```

The source comes first. The target loses what it had, and may come out definitely set, possibly set or unset. A later edit to either key leaves the other alone. A copy touches its target, as `set` does, and not its source. Copying a key onto itself does nothing.

The branch that copies isn't blamed, with one exception. If the source is unset with nobody to blame, as when it was never set, the copy is the same as `unset(target)`. That way a later warning has a branch to name.

## Loops

```stet
loop {
  known.fork("loop body")
  known.set("fare", min((known.get("fare").value() else 0) + 5, 20))
  if not known.join_pass("loop skipped", (_key, a, b) => max(a, b)) { break }
}
```

This ends once a pass changes no key's status or value, so the values have to stop growing at some point. They're compared with `==`, so a loop that makes a NaN may never end, and a change from 0.0 to -0.0 is missed. If your values hold floats, give their type an `is Equal` that compares the floats' `bits()`.

Once a pass reports no change, the blame after the loop is whole, and walking the body again would change nothing. Each pass may take blame just one copy further, so one whose body copies a key may report a change though no status or value changed. The loop still ends.

The last pass may not have seen what the rest of the body adds to the blame. If you read `blame` inside the body, or jump from there to somewhere past the loop's end, as for a `return`, walk one more pass after `join_pass` returns false, and report that one. The demo does so. It can double the work for each level of nested loops.

Give every pass of a loop the same label for the branch that skips it, and give each loop its own. A loop that you walk from two places, as in a function that's called twice, needs a label for each. After the loop, that branch is then only blamed for a key that may have been missing before it, whatever the body unsets or copies. If that would leave nobody to blame for a copy, the loop's body is blamed.

Inside the body, and for a jump or a failure out of it, the skip may also stand for "no pass yet". If a body copies `x` to `y` and then sets `x`, the skip may be blamed there for `y`, even though `y` was set before the loop.

For a `continue`, jump to the body's fork. For a `break`, put a fork with one branch around the whole loop, jump to that, and join it afterward. Don't just mark either as dead, since the code after the loop would never see its edits.

## Try, catch and finally

These three examples are in demo/guarded.stet, and `stet run demo/guarded.stet` runs them. In each, `larger` is the rule, and returns `max(a, b)`.

```stet
// try { file = open(); data = read() } catch { data = 0 } finally { closed = 1 }
var known = ForkMap<Text, Int, Text>.new()
known.begin_block("try", has_handlers: true, has_cleanup: true)
known.may_fail("open")
known.set("file", 1)
known.may_fail("read")
known.set("data", 2)

known.next_handler("catch", larger)
known.set("data", 0)

while known.next_cleanup("finally", larger) { known.set("closed", 1) }
known.end_block(larger)

Console.print("{known.get("data")}")                          // definitely_set(2)
Console.print("{known.get("file")}")                          // possibly_set(1)
Console.print("{known.blame("file").missing_in.join(", ")}")  // open
```

A block has a body, then any number of handlers, then its cleanup, and always ends with `end_block`. Tell `begin_block` whether it has handlers and a cleanup. Blocks, forks and loops nest freely. A call that's out of order panics, and that includes `end_block` before the first handler that you promised, or before `next_cleanup` has returned false. `can_start_handler()`, `can_start_cleanup()`, `can_end_block()` and `is_fork(depth)` say what's in order. A block counts in `depth()`, but a jump can only go to a fork.

A failure point sends the map as it stands to the innermost block whose body it's in, through any forks between. It isn't taken back if its branch dies later, or a join around it fails, but one in a branch that's already dead sends nothing. If the body had no points, its handlers are dead. A failure in a handler or a cleanup goes outward, and so do the body's if the block has no handlers. The ends of the body and the handlers are joined and go on past the block. If none finishes, the branch around the block is dead.

The cleanup is walked once for each destination that a live way out has: each fork that's jumped to, failing outward (even if nothing catches it), and going on past the block. A walk starts from the join of just the ways to its destination, and its end goes on there, unless it dies, fails for certain or jumps out of the block. A branch that's only marked dead isn't a way out, so for a `return` that has to run the cleanup, jump to a fork around the function:

```stet
// try { if cached { return } } finally { closed = 1 }; saved = 1
var known = ForkMap<Text, Int, Text>.new()
known.fork("function")
function = known.depth()

known.begin_block("try", has_cleanup: true)
known.fork("cached")
known.jump_to_join(function, "return")
known.next_branch("not cached")
known.join(larger)
while known.next_cleanup("finally", larger) { known.set("closed", 1) }  // It's walked twice.
known.end_block(larger)

known.set("saved", 1)
known.join(larger)

Console.print("{known.get("closed")}")                         // definitely_set(1)
Console.print("{known.blame("saved").missing_in.join(", ")}")  // return
```

Every handler starts from all of the body's points. For a handler that catches only some failures, add one more that just fails again:

```stet
// try { try { data = read() } catch Timeout { data = 0 } } catch { … }
var known = ForkMap<Text, Int, Text>.new()
known.begin_block("outer try", has_handlers: true)

known.begin_block("try", has_handlers: true)
known.may_fail("read")
known.set("data", 2)
known.next_handler("timeout", larger)
known.set("data", 0)
known.next_handler("any other failure", larger)
known.must_fail("not caught")
known.end_block(larger)
Console.print("{known.get("data")}")  // definitely_set(2)

known.next_handler("outer catch", larger)
Console.print("{known.is_dead} {known.get("data")}")  // false unset
known.end_block(larger)
```

For values and blame, points count as branches in the order that they were made, as jumps do. But if several in a row see the same edit of a key, the rule gets that value just once, whatever joins lie between them. A join or a block's end that had only one value for a key makes no new edit of it. A point or a jump that goes without a key is blamed for it, and never a cleanup that it passed through. If the key was unset on the way there, the blame stays with the branch that unset it. A point inside a loop is like a jump past the loop's end, so walk one more pass if you need all of its blame.

One edit can still reach the rule by two ways, so a rule that adds or appends will count it twice there. If a body sets `x` to 5 and may fail, and its handler does nothing, both end with that 5, and a rule that adds makes `x` 10 after the block. The same goes for a jump and the branch that it left, and for two points that have another edit's point between them. It's safest if your rule returns a value unchanged when it's given that value twice.

If the rule fails in `next_handler`, `next_cleanup` or `end_block`, the block is over and the map is as it was before it, so don't call `end_block` then. Failures and jumps that had already left the block still arrive, but those that were waiting for its cleanup don't. The first `next_cleanup` makes the joins for all of the walks.

## Speed

`fork`, `get`, `set`, `unset` and `copy_key` take constant time on average, at any depth. Ending a branch and joining take time for the keys that the branches touched, whatever the size of the map. Half a million decisions in a row take about half a second, and a chain of as many copies takes less. A key is joined again at each level around its edit, so 2,000 nested forks that each set a different key take about a second and 300 MB. Give a long else-if chain one fork with many branches instead.

A failure point takes time for the edits since its block's last point, so a body's time and memory grow with its edits plus its points. One that sets 100,000 keys, and may fail after each, takes about half a second and 120 MB with a handler and a cleanup. While any block is open, the map keeps the key of each edit. Entering a handler or a walk takes time for the keys that its ways touched. Keys are joined again for each block around them, and points are listed again for each cleanup, so 2,000 nested cleanups whose bodies each set a different key and may fail take about 3 s and 1.4 GB.

A jump takes time for the forks that it leaves, and copies every key that has been touched on the way from its target's fork to it. The copies are kept until that join. So one branch that sets 4,000 keys, and may jump out after each, makes 8 million of them, which takes a few seconds and up to 1 GB. That goes for a jump through a cleanup too.

To tell whether blame has settled, a pass looks only at the keys that it both touched and made a copy of, and mostly at just what it added to their blame. So 100,000 loops that copy, or one loop with 100,000 copies, take under a second. Some loops are quadratic. If each key is copied before the next one is copied to it, blame moves one key in each pass, so a chain of 2,000 takes about 5 s and 700 MB. And if a large body mixes the blame of most of its keys, each one's is read in full, so 2,000 decisions that copy among 200 keys take half a second, and 10,000 among 1,000 take a minute. Where that reading would take too long, the loop gets a pass for each key that it touches and copies both to and from, and three more. That happens to a loop around a long chain of others, if each is `y = 1; loop { y = x; x = 1 }` and its `x` is the last one's `y`. A chain of 1,000 takes about 5 s.

To answer `blame`, a key keeps a record of each join that it has been through since it was last set or unset, and a copy shares its source's records. Each call reads all of those records again, however few labels it returns, but takes no time for their branches or points that aren't blamed. A warning for each of 100,000 keys, in a handler with as many points, takes under 0.1 s in all. It reads a branch or a point just once, however many of that join's keys were copied to this one, so one call costs about as much as walking the script did, at most. The known exception is that loop around a chain of loops, whose skips it has to tell apart, where one call takes 20 to 30 s. One call after 10,000 decisions that touch the key takes about a millisecond, but a call after each of them takes 5 to 10 s in all. So ask for blame only when you have something to report. `keys` takes time for the whole map, which still holds each key that has been unset. If you set and unset 100,000 keys in turn and call `keys` for each, that takes about 8 s.

## What's proved

About a key's status and value:

- After a join with any finishing branch, a key is definitely set exactly when every finishing branch has it definitely set, and unset exactly when they all have it unset.
- A touched key's value is what the rule makes of the finishing branches' values, in the order given above. That's proved for a rule that edits nothing and uses no ports.
- With any rule, a key that has only one value on offer gets it, and if only one branch finishes, every key has the status and value that it had there.
- A dead branch gives its join nothing: no status, no value and nobody to blame.
- Whatever a branch does, and however deeply it nests, the next branch gets each key's status and value as they were at the fork.
- The rule is never called for a key that no finishing branch touched, and such a key keeps its status, value and blame.
- A jump from a live branch adds one finishing branch to its target, with every key as it is at the jump, unless a cleanup lies between. A jump from a dead one adds nothing.
- `join_pass` returns true if some key's status or value differs from before the pass, going by `==`. Otherwise it returns false, unless the body made a copy of a key that it also touched. So a pass with no `copy_key` in it reports exactly those changes.
- If the rule fails, each key has the status, value and blame that it had at the fork. The outer forks keep their finishing branches, including any that jumped there.
- After a copy, the target has the status and value that the source had, and no other key's status, value or blame has changed. Only the target is touched, and copying a key onto itself changes nothing at all.
- `keys` lists exactly the keys that aren't unset.

About blocks:

- A point in a live branch adds the map, as it stands, to the innermost block that has a handler or a cleanup still to come for it, and to no other. One in a dead branch adds nothing. No edit, fork or join takes it back, even if the join fails.
- In a handler, a key is definitely set exactly when it is at every point of the body, and unset exactly when it is at all of them. With no points, the handler is dead. Each of a block's handlers starts from the same keys, values and blame.
- A jump that has a cleanup on its way waits at the innermost one, and doesn't reach its target yet.
- There's one walk for each destination that has a way waiting, and a block can't end while one is due. A key starts a walk definitely set, or unset, exactly when it is so on every way to that destination.
- The end of a live walk goes to that walk's destination, or to the next cleanup on the way there, and nowhere else. A dead walk's goes nowhere.
- After a block, a key is definitely set, or unset, exactly when it is so at the end of the body and of each handler that finishes, or at the end of the walk that goes on if there's a cleanup. If there's no such end, the map is dead.
- However blocks and forks nest, the rule is never called for a key that nothing inside them set, unset or copied to.
- If the rule fails in one of a block's calls, the block is over, and each key has the status, value and blame that it had before it. The forks and blocks around it keep what had been sent to them.

Those proofs take the code's word for when a block has a handler or a cleanup still to come. So it's only tested that no failure in a body skips its handlers, and that no failure or jump in a body or a handler skips its cleanup.

About blame:

- A key that's only possibly set always has a branch in `missing_in`. One that's definitely set has none, and one that's unset has none in `set_by`.
- After `set` or `unset`, `blame` names just the current branch, or nobody outside a fork. That a block's body, handler or cleanup goes by the label that you gave it is only tested.
- After a copy, the target's blame has exactly the labels that the source's had, in the same lists. But if the source is unset with nobody to blame, the branch that copies is blamed, as if it had unset the target.
- After a join, a touched key's blame has exactly the labels that it had at the ends of the finishing branches. `missing_in` also gains each of those branches that left the key alone and didn't have it definitely set, with three exceptions:
  - The branch that skips a loop isn't added if the key was definitely set before the loop. That means at the start of this pass, or of an unbroken run of earlier passes with the same label that were the last to touch it.
  - If such a key is only possibly set after a pass that copied to it, it also loses any skip with that label that the copy brought. If that leaves nobody to blame, a branch of the body is blamed. That the map notices every copy for this is only tested, and so is which branch it picks.
  - A cleanup's walk isn't added. The points and jumps that it carries are added in its place.

About crashes:

- Every call ends, and doesn't panic, as long as the rule does the same and the call is in order. That leaves out running out of memory, and a map's count of its branches, edits or joins, which would overflow at 2^56. `stet add` still reports one `panic`, 32 guards and three loops, since it doesn't read claims. One of those guards is that count, and `every_call_is_safe` in proved.stet rules out the rest.

The proofs are checked for maps whose keys, values and labels are Ints, with any rule (proved.stet). The claims on the calls that the three demos make, jumps, blocks and copies included, are also checked for their types and their rules. A program that imports the package proves none of them again, unless a claim of its own relies on one.

## What's only tested

- The value of a key that has several, if the rule edits something or uses a port. The code is the same as for any other rule.
- That the rule isn't called for a key with only one value. The proofs only say that the key gets that value.
- The order of the lists that `blame`, `keys` and `join` return, and that none has an item twice.
- That points in a row give the rule one edit just once, whatever joins lie between them. The main test compares the rule's calls with a model that follows each edit through the joins.
- That joining gives the same statuses as following every way through a script. The main test compares the package with a model that does, on generated scripts with copies, dead branches, jumps and rules that fail.
- That a whole loop settles on the statuses that its ways give, that nobody is blamed unless such a way goes through their branch, that walking a settled loop again changes no status, value or blame, and that after the one more pass given above, blame names every branch whose edit may be the last. tests/loops.tests checks those on generated scripts with nested loops, jumps and copies. It counts any way that hasn't had a pass yet as skipping the loop, but also checks that no pass blames its skip for a key that was definitely set before the loop.
- The values and the blame that a block's own joins give, the order of the rule's calls there and of the walks, and that a walk carries the right points and jumps. The main test compares each of those with the model, on generated scripts with blocks, and tests/loops.tests follows every way through blocks and loops that nest in one another.
- That a block's calls are accepted whenever they're in order, and refused whenever they aren't, apart from ending it with a walk due.
- Speed. test/scale.stet runs half a million joins, loops, jumps, failed joins, failure points, blocks and copies in very large, wide and deep maps, against a time limit. test/copying_loops.stet does the same for loops that copy, and test/blame_cost.stet times asking for blame against walking the script.

It's checked at run time that `next_branch`, a join or a jump has an open fork to act on, and that a block's parts come in order. The call panics if not.
