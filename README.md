# forkmap

This package is a map that forks for each branch of a decision, and rejoins the branches with your rule. It's for a checker that walks a script or a questionnaire, and has to know what's true after an if-else, whichever way it went. Each key comes out as definitely set, possibly set or unset, with the branches responsible.

## Getting started

Add it to a Stet project with `stet add DIR local/forkmap`, where DIR is this folder. Then this program runs as it is:

```stet
import local/forkmap { ForkMap }

// The rule says what a key's value is when two branches each give it one.
fn larger(_key: Text, a: Int, b: Int) -> Int { max(a, b) }

fn main() {
  // The types are those of the keys, the values and the branches' labels.
  var known = ForkMap<Text, Int, Text>.new()

  known.fork("adult")
  known.set("fare", 10)
  known.set("license", 1)
  known.next_branch("child")
  known.set("fare", 4)
  known.next_branch("turned away")
  known.mark_dead()
  known.join(larger)

  Console.print("{known.get("fare")}")                             // definitely_set(10)
  Console.print("{known.get("license")}")                          // possibly_set(1)
  Console.print("{known.blame("license").missing_in.join(", ")}")  // child
}
```

The map is always in one branch, which is the one that it reads and edits, so you walk a decision's branches one after another. To nest a decision, fork again inside a branch. An `if` with no `else` still needs a `next_branch` for the way that skips it. If no branch finishes, the branch around the fork is dead too, so test `is_dead` before you report a key as unset.

Each of the later examples can go at the end of that `main`. demo/main.stet is a whole checker, with nested decisions and a loop.

| Call | What it does |
|-|-|
| `set(key, value)`, `unset(key)` | Edits the current branch, which has then *touched* the key. |
| `copy_key(source, target)` | Gives `target` the status, value and blame that `source` has now. |
| `get(key)` | Returns the key's *status*: `:definitely_set(value)`, `:possibly_set(value)` or `:unset`. |
| `blame(key)` | Returns `set_by`, the branches whose values the key may have, and `missing_in`, those that unset it or went without it. It names the innermost ones. |
| `keys()` | Lists the keys that are definitely or possibly set. |
| `fork(label)` | Starts a decision, and enters its first branch. |
| `next_branch(label)` | Ends that branch, and enters another that starts from the map as it was at the fork. |
| `mark_dead()` | Says that the current branch never finishes, as after a `return`. `is_dead` reads the mark. |
| `join(rule)` | Ends the last branch, joins those that finish, and returns the keys that they touched. |
| `join_pass(label, rule)` | Joins a loop's body with a branch that skips it, and returns whether to walk another pass. |
| `jump_to_join(depth, label)` | Sends the current branch to the join of a fork around it, as a `break` does. |
| `depth()` | Returns the number of open forks and blocks. |

Forking, reading, editing and copying take constant time on average, at any depth. Ending a branch and joining take time for the touched keys, whatever the size of the map, so half a million decisions take about half a second. `blame` costs more, so ask for it only when you have something to report.

## The rule

`rule(key, a, b)` combines two of a key's values, and isn't called if there's only one. The value from before the fork comes first, and only once, if any finishing branch kept it. The others follow in the order that their branches ended, and a jump ends as soon as it's made. It's safest if your rule returns a value unchanged when it's given that value twice.

If the rule fails, so does the join. The fork is over, and the map is as it was before it. But a branch that had jumped to an outer fork still arrives there.

## Copying a key

```stet
// id = license
known.copy_key("license", "id")
Console.print("{known.get("id")}")                          // possibly_set(1)
Console.print("{known.blame("id").missing_in.join(", ")}")  // child
```

A copy touches only its target, which loses what it had. A later edit to either key leaves the other alone, and copying a key onto itself does nothing. The branch that copies isn't blamed, unless the source is unset with nobody to blame. Then the copy is the same as `unset(target)`.

## Loops

Walk the body until a pass reports no change. The values have to stop growing for that to happen.

```stet
loop {
  known.fork("loop body")
  known.set("fare", min((known.get("fare").value() else 0) + 5, 20))
  if not known.join_pass("loop skipped", larger) { break }
}

Console.print("{known.get("fare")}")  // definitely_set(20)
```

The label that you give `join_pass` names the loop's *skip*, which is the way that doesn't enter the body. Use the same label for every pass, and another for each loop at each place that it's walked from. The skip is then only blamed, after the loop, for a key that may have been missing before it, and walking a settled loop again changes nothing.

A body that copies keys may take extra passes for its blame to settle, but the loop still ends. If you read `blame` inside the body, or jump or fail from there to somewhere past the loop's end, walk one more pass after `join_pass` returns false, and report that one. The demo does so.

For a `continue`, jump to the body's fork. For a `break`, put a fork with one branch around the whole loop, jump to that, and join it afterward. Don't just mark either as dead, since the code after the loop would never see its edits.

## Try, catch and finally

A *block* has a body, then any number of handlers, and then its cleanup. Blocks, forks and loops nest freely.

```stet
// try { file = open(); data = read() } catch { data = 0 } finally { closed = 1 }
known.begin_block("try", has_handlers: true, has_cleanup: true)
known.may_fail("open")
known.set("file", 1)
known.may_fail("read")
known.set("data", 2)

known.next_handler("catch", larger)
known.set("data", 0)

while known.next_cleanup("finally", larger) { known.set("closed", 1) }
known.end_block(larger)

Console.print("{known.get("data")}")                          // definitely_set(2)
Console.print("{known.get("file")}")                          // possibly_set(1)
Console.print("{known.blame("file").missing_in.join(", ")}")  // open
```

| Call | What it does |
|-|-|
| `begin_block(label, has_handlers, has_cleanup)` | Starts a block, and enters its body. Both flags are false if they're left out. |
| `may_fail(label)`, `must_fail(label)` | Makes a failure *point*. The branch carries on after the first, and is dead after the second. |
| `next_handler(label, rule)` | Ends the body or a handler, and enters a handler that starts from the join of the body's points. With no points, it's dead. |
| `next_cleanup(label, rule)` | Ends the current part of the block. If a walk of the cleanup is due, enters it and returns true. |
| `end_block(rule)` | Ends the block, goes on past it, and returns the keys that were touched on that way. |

A point sends the map as it stands to the innermost block whose body it's in. A failure in a handler or a cleanup goes outward, and so do the body's if the block has no handlers. For values and blame, points count as branches in the order that they were made, but several in a row that see the same edit of a key give the rule that value just once. The ends of the body and the handlers are joined, and go on past the block.

The cleanup is walked once for each destination that a live way out has: each fork that's jumped to, failing outward (even if nothing catches it), and going on past the block. Each walk starts from just the ways to its destination, and its end goes on there. A branch that's only marked dead isn't a way out, so for a `return` that has to run the cleanup, jump to a fork around the function. For a handler that catches only some failures, add one more that just calls `must_fail`. demo/guarded.stet shows both.

If the rule fails in one of a block's calls, the block is over and the map is as it was before it, so don't call `end_block` then.

A call that's out of order panics. That includes a join with no open fork, a jump to a block, and `end_block` before the first handler that you promised or before `next_cleanup` has returned false. `is_fork(depth)`, `can_start_handler()`, `can_start_cleanup()` and `can_end_block()` say what's in order.

## Limits

### Values

- A program that imports the package can't print a whole `Blame`, or a `Status` of text. Print their parts, such as `missing_in` and `value()`.
- One edit can reach the rule by two ways, so a rule that adds or appends counts it twice. If a body sets `x` to 5 and may fail, and its handler does nothing, adding makes `x` 10. The same goes for a jump and the branch that it left, and for two points that have another edit's point between them.
- A pass compares values with `==`, so a loop that makes a NaN may never end, and a change from 0.0 to -0.0 is missed. If your values hold floats, give their type an `is Equal` that compares the floats' `bits()`.
- If the rule fails in a block, the failures and jumps that were waiting for its cleanup are dropped. So a rule that fails in `next_cleanup` can leave an outer handler dead, if they were its only points.

### Blame

- An edit outside any fork has no branch to name. To have those named too, put a fork with one branch around the whole script.
- A `while true` loop still has its skip blamed, even if you mark the branch around it dead after the last pass.
- Inside a loop's body, and for a jump or a failure out of it, the skip may also stand for "no pass yet". If a body copies `x` to `y` and then sets `x`, the skip may be blamed there for `y`, even though `y` was set before the loop.
- If an inner loop reuses an earlier loop's skip label, as in a function that's called twice, the outer loop may settle before that skip has been blamed.

### Time and memory

- A key is joined again at each level around its edit. 2,000 nested forks that each set a different key take about a second and 300 MB, so give a long else-if chain one fork with many branches.
- A block's body costs its edits plus its points, and the map keeps the key of each edit while any block is open. A body that sets 100,000 keys, and may fail after each, takes about half a second and 120 MB. But keys are joined again for each block around them, and points are listed again for each cleanup, so 2,000 nested cleanups that each set a different key and may fail take about 3 s and 1.4 GB.
- A jump takes time for the forks that it leaves. It also copies every key that was touched on the way from its target's fork, and keeps them until that join, even through a cleanup. A branch that sets 4,000 keys, and may jump out after each, takes a few seconds and up to 1 GB.
- 100,000 loops that copy, or one loop with 100,000 copies, take under a second, but some loops that copy are quadratic:
  - If each key is copied before the next one is copied to it, blame moves one key in each pass. A chain of 2,000 takes about 5 s and 700 MB.
  - If a large body mixes the blame of most of its keys, each one's is read in full. 2,000 decisions that copy among 200 keys take half a second, and 10,000 among 1,000 take a minute.
  - Where that reading would take too long, the loop gets a pass for each key that it touches and copies both to and from, and three more. That happens to a loop around a long chain of others, if each is `y = 1; loop { y = x; x = 1 }` and its `x` is the last one's `y`. A chain of 1,000 takes about 5 s.
- Passes can multiply where loops that copy are nested. With ten levels, the innermost body has been walked 4,620 times. Walking one more pass for a report can also double the work for each level of nested loops.
- Each call of `blame` reads every join that the key, or its source, has been through since it was last set or unset. That costs about as much as walking the script did, at most. One call after 10,000 decisions that touch the key takes about a millisecond, but a call after each of them takes 5 to 10 s in all. The one known exception is that loop around a chain of 1,000 loops, where one call takes 20 to 30 s.
- `keys` takes time for the whole map, which still holds each key that has been unset. Setting and unsetting 100,000 keys in turn, and calling `keys` for each, takes about 8 s.
- A copy takes time for the size of its value.

## What's proved

The proofs are checked for maps whose keys, values and labels are Ints, with any rule (proved.stet), and for the calls, types and rules that the demos use. A program that imports the package proves none of them again, unless a claim of its own relies on one.

### Statuses and values

- After a join with any finishing branch, a key is definitely set, or unset, exactly when it is so in every finishing branch.
- A touched key's value is what the rule makes of those branches' values, in the order given above, for a rule that edits nothing and uses no ports. With any rule, a key that has only one value on offer gets it.
- A dead branch gives its join nothing, and whatever a branch does, the next one gets each key's status and value as they were at the fork.
- The rule is never called for a key that no finishing branch touched, and such a key keeps its status, value and blame.
- A jump from a live branch adds one finishing branch to its target, with every key as it is at the jump, unless a cleanup lies between. Then it waits at the innermost one.
- `join_pass` returns true if some key's status or value changed. Otherwise it returns false, unless the body made a copy of a key that it also touched.
- If the rule fails, the fork or the block is over, and each key has the status, value and blame that it had before it. Those around it keep what had been sent to them.
- After a copy, the target has the status and value that the source had, and no other key has changed.
- `keys` lists exactly the keys that aren't unset.

### Blocks

- A point in a live branch goes to the innermost block that has a handler or a cleanup still to come for it, and to no other. No edit, fork or join takes it back. A point or a jump in a dead branch adds nothing.
- A key starts a handler or a cleanup's walk definitely set, or unset, exactly when it is so on every way there. The same goes for the code after the block. If no way gets to a handler, or past the block, the map is dead there.
- Each of a block's handlers starts from the same keys, values and blame.
- There's one walk for each destination that has a way waiting, and a block can't end while one is due. The end of a live walk goes to its destination, or to the next cleanup on the way, and nowhere else.
- However blocks and forks nest, the rule is never called for a key that nothing inside them touched.

### Blame

- A key that's only possibly set always has a branch in `missing_in`. One that's definitely set has none, and one that's unset has none in `set_by`.
- After `set` or `unset`, `blame` names just the current branch, if there is one. After a copy, the target has exactly the source's blame, unless the source was unset with nobody to blame.
- After a join, a touched key's blame has exactly the labels that it had at the ends of the finishing branches. `missing_in` also gains each of those branches that left the key alone and didn't have it definitely set, with three exceptions:
  - A loop's skip isn't added if the key was definitely set at the start of this pass, or of an unbroken run of earlier passes with the same label that were the last to touch it.
  - If such a key is only possibly set after a pass that copied to it, it also loses any skip with that label that the copy brought. If that leaves nobody to blame, a branch of the body is blamed.
  - A cleanup's walk isn't added. The points and jumps that it carries are added in its place.

### Crashes

Every call ends, and doesn't panic, as long as the rule does the same and the call is in order, which is checked as it runs. That leaves out running out of memory, and a map's counts, which would overflow at 2^56. `stet add` still reports one `panic`, 38 guards and three loops, since it doesn't read claims. One guard is for those counts, and `every_call_is_safe` in proved.stet rules out the rest.

## What's only tested

tests/model.tests and tests/loops.tests compare the package with models that follow every way through generated scripts. They and the other tests check these, which aren't proved:

- Joining gives the same statuses as following every way through a whole script, and nobody is blamed unless such a way goes through their branch.
- A whole loop settles, and walking it again changes no status, value or blame. After the one more pass given above, blame names every branch whose edit may be the last.
- A pass notices every copy that could bring a key its skip's blame, and blames the right branch of the body in the skip's place.
- No failure in a body skips its handlers, and no failure or jump in a body or a handler skips its cleanup. The proofs take the code's word for when one of those is still to come.
- A block's own joins give the right values and blame, and call the rule in the right order, with an edit that points in a row share given just once. Its parts go by the labels that you gave them, and its walks come in order and carry the right points and jumps.
- A block's calls are accepted whenever they're in order, and refused whenever they aren't.
- A rule that edits something or uses a port gives the right value for a key that has several, and no rule is called for a key that has only one.
- The lists that `blame`, `keys` and `join` return are in the right order, and have no item twice.
- It's fast enough. The scripts in test/ run very large, wide and deep maps against time limits. The figures under "Limits" were measured by hand.
