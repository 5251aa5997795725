# Reviews

## 2027-01-07, after `copy_key` (2509d2b)

I found one bug, in what `blame` costs, and no wrong status or value.

### What I tried

I called the package from a separate project that had added it with `stet add`.

- 20,000 random scripts, with about 5 million calls, against a separate model that keeps the whole map for each branch. They mixed copies, forks, loops, jumps, blocks and dead branches, with rules that fail or depend on the order of their values. Every status, value and list of blame matched, in dead branches too.
- 20,000 random loops with copies, in that model. More passes than README.md asks for never found more blame.
- A chain of a million copies, half a million copies through decisions and through loops, 200,000 decisions that copy two keys to each other, and a body with 100,000 copies and points. Each took half a second or less.
- Empty keys and labels, repeated labels, a copy of a map with a fork open, and the three demos.
- The gaps that README.md and NOTES.md name. Those that could hurt are listed below.

### Bug: one call of `blame` takes gigabytes when many keys are copied to one

A block sets n keys, and may fail before each. Then each of n decisions may copy one of them to `answer`. Any rule will do.

```stet
known.begin_block("try", has_handlers: true)
for i in 0..n {
  known.may_fail("read {i}")
  known.set("k{i}", 1)
}
known.next_handler("catch", rule)
known.end_block(rule)

for i in 0..n {
  known.fork("if {i}")
  known.copy_key("k{i}", "answer")
  known.next_branch("else {i}")
  known.join(rule)
}

_ = known.blame("answer")
```

This should take well under a second, and tens of MB. The answer has only 2n + 1 labels, and README.md offers bodies of 100,000 keys and points. Its advice is to ask for blame only when there's something to report, and this asks once. What it took:

| n | Time | Memory |
|-|-|-|
| 5,000 | 1.1 s | 0.6 GB |
| 10,000 | 4.1 s | 2.3 GB |
| 20,000 | 18 s | 9.2 GB |
| 20,000, without asking for that blame | under 0.1 s | 23 MB |
| 20,000, with `set` in place of `copy_key` | under 0.1 s | 25 MB |

At that rate 100,000 would need about 230 GB, so I didn't run it. It needs no block. A fork whose 16,000 branches each set their own key, and then one whose branches each copy one of those to `answer`, took 21 s and 11.8 GB for the one call.

### For the owner to decide

The first three are the open questions in NOTES.md.

1. **Skipping a loop is blamed for a key that skipping would leave set.** `y` is 1, `x` was never set, and a loop's body copies `x` to `y` and then sets `x`. `y` ends up missing in both the body and the skip, so a warning sends its reader to a way that's safe. Rule 12 asks for that, but rule 6 says that no branch is blamed wrongly.
2. **A loop can settle with a responsible branch left out.** "adult" sets `a` and `b`, and "child" doesn't. A loop's body then copies `b` to `a`, and its branch "logout" unsets `b`. The first `join_pass` returns false, and `a`'s blame doesn't name "logout" until another pass. README.md's extra passes mend that, but their cost is quadratic. For a body with 2,000 unrelated copies, they took 1.1 s and 0.9 GB.
3. **Copying a key that was never set can hide the point that's responsible.** A body may fail at "open" and then sets `file`, and its cleanup copies `file` to `handle`. An outer handler finds `handle` missing in just the cleanup. With a second point after the set, it's missing in just "open".
4. **Floats.** A loop that only copies a NaN still reported a change after 1,000 passes. A pass that turns 0.0 into -0.0 reports none. README.md warns of both.
5. **The slow cases in README.md are as it says, or faster.** 4,000 keys with a jump after each took 0.7 GB, 2,000 nested cleanups 1.3 GB, `blame` after each of 10,000 decisions 5 s, and `keys` after each of 100,000 unsets 4 s.
6. **A copy takes time for the size of its value,** which README.md doesn't say. 10,000 copies of a 100 KB text took 0.57 s, and of a 10-byte one 0.5 ms.
7. **README.md's way to print a status doesn't compile for Text values** in a project that has added the package, though it does in demo/. `"{known.get("id")}"` is refused as `not-printable`, and so is a whole `Blame`. That's Stet's rule for a library's types that hold text or lists. Printing their parts works.

## 2027-01-07, a second look at the same code (058a8f3)

I found one small bug, in how often a rule is given a value, and no wrong status. The bug above is still open.

### What I tried

I called the package from a separate project, and kept to what the first review hadn't tried.

- 10,000 random scripts whose branches live or die by the values so far, with nested loops, jumps, blocks and copies. I also ran each one for real, 100 times. No run had a key in a state that the map had ruled out, and three more passes of every loop changed no status, value or blame.
- 2,000 random scripts with other types for the keys, values and labels: optionals, tuples, lists, text, a recursive variant, `Status` itself and the extreme Ints. Each gave the same answers as small Ints, in the same order.
- 200,000 handlers for one block, and as many nested rethrows, blocks in handlers, blocks in cleanups and passes of one loop. Each took about a second or less.
- A history 50,000 decisions deep, built as JavaScript and as Wasm, and 16 copies of a map with a block open, edited in parallel.
- 14 calls that are out of order, all of which were refused, and README.md's advice on NaN, which works.

### Bug: two points in a row give the rule the same edit twice, if a join lies between them

```stet
// try { if ok { x = 5; first() } else { exit() }; second() } catch { … }
known.begin_block("try", has_handlers: true)
known.fork("ok")
known.set("x", 5)
known.may_fail("first")
known.next_branch("exit")
known.mark_dead()
known.join(rule)
known.may_fail("second")
known.next_handler("catch", rule)
```

In the handler, `x` should be definitely 5, with no call of the rule. The script edits `x` once, and both points see that edit. README.md says that "if several in a row see the same edit of a key, the rule gets that value just once", and that the rule isn't called if there's only one value.

Instead, `next_handler` gives the rule 5 and 5. With a rule that adds, `x` is definitely 10. With one that refuses any second value, the call fails and the block is over. With "second" moved to just after "first", both rules give 5.

It also happens if the set and the first point are in an inner block and not a fork, with an empty cleanup or with none. A rule such as `max` or a union hides it. The ticket on blocks only says that a shared value "may" be offered once, so the promise is README.md's own.

### For the owner to decide

1. **A handler that does nothing still offers the body's value again.** The body sets `x` to 5 and may fail, and its handler is empty. With a rule that adds, `x` is 10 after the block. With a rule that appends lists, one item became 1,048,576 after 20 such blocks, nested. README.md doesn't warn that a rule should return a value unchanged when it's given that value twice.
2. **One warning for each key takes quadratic time, with no copies.** A body may fail at "open", sets n keys, and then has n more points. In the handler, each key is missing in just "open". Asking once for each key's blame took 4 s for 16,000 keys, and 26 s for 32,000. README.md says what a call costs, but its advice to ask only when there's something to report doesn't help here.
3. **A loop that can't be skipped still blames its skip.** I walked `while true { if done { break }; x = 1 }` with `join_pass`, and marked the branch around it dead after the last pass. `x` is rightly possibly 1, but it's missing in the skip as well as in "break". README.md has no recipe for such a loop.
4. **A rule that fails in `next_cleanup` can leave an outer handler dead.** The inner body's points are dropped, as README.md says. If they were the only ones, a checker that reports the conflict and carries on takes the outer handler for code that never runs.
5. **A jump takes time for the forks that it leaves,** as README.md says, though rule 7 in NOTES.md names only the touched keys. A nested else-if chain with one key and a `return` in each arm took 2 s for 50,000 arms, and 42 s for 200,000.
