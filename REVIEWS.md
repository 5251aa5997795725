# Reviews

## 2027-01-07, after `copy_key` (2509d2b)

I found one bug, in what `blame` costs, and no wrong status or value.

### What I tried

I called the package from a separate project that had added it with `stet add`.

- 20,000 random scripts, with about 5 million calls, against a separate model that keeps the whole map for each branch. They mixed copies, forks, loops, jumps, blocks and dead branches, with rules that fail or depend on the order of their values. Every status, value and list of blame matched, in dead branches too.
- 20,000 random loops with copies, in that model. More passes than README.md asks for never found more blame.
- A chain of a million copies, half a million copies through decisions and through loops, 200,000 decisions that copy two keys to each other, and a body with 100,000 copies and points. Each took half a second or less.
- Empty keys and labels, repeated labels, a copy of a map with a fork open, and the three demos.
- The gaps that README.md and NOTES.md name. Those that could hurt are listed below.

### Bug: one call of `blame` takes gigabytes when many keys are copied to one

A block sets n keys, and may fail before each. Then each of n decisions may copy one of them to `answer`. Any rule will do.

```stet
known.begin_block("try", has_handlers: true)
for i in 0..n {
  known.may_fail("read {i}")
  known.set("k{i}", 1)
}
known.next_handler("catch", rule)
known.end_block(rule)

for i in 0..n {
  known.fork("if {i}")
  known.copy_key("k{i}", "answer")
  known.next_branch("else {i}")
  known.join(rule)
}

_ = known.blame("answer")
```

This should take well under a second, and tens of MB. The answer has only 2n + 1 labels, and README.md offers bodies of 100,000 keys and points. Its advice is to ask for blame only when there's something to report, and this asks once. What it took:

| n | Time | Memory |
|-|-|-|
| 5,000 | 1.1 s | 0.6 GB |
| 10,000 | 4.1 s | 2.3 GB |
| 20,000 | 18 s | 9.2 GB |
| 20,000, without asking for that blame | under 0.1 s | 23 MB |
| 20,000, with `set` in place of `copy_key` | under 0.1 s | 25 MB |

At that rate 100,000 would need about 230 GB, so I didn't run it. It needs no block. A fork whose 16,000 branches each set their own key, and then one whose branches each copy one of those to `answer`, took 21 s and 11.8 GB for the one call.

### For the owner to decide

The first three are the open questions in NOTES.md.

1. **Skipping a loop is blamed for a key that skipping would leave set.** `y` is 1, `x` was never set, and a loop's body copies `x` to `y` and then sets `x`. `y` ends up missing in both the body and the skip, so a warning sends its reader to a way that's safe. Rule 12 asks for that, but rule 6 says that no branch is blamed wrongly.
2. **A loop can settle with a responsible branch left out.** "adult" sets `a` and `b`, and "child" doesn't. A loop's body then copies `b` to `a`, and its branch "logout" unsets `b`. The first `join_pass` returns false, and `a`'s blame doesn't name "logout" until another pass. README.md's extra passes mend that, but their cost is quadratic. For a body with 2,000 unrelated copies, they took 1.1 s and 0.9 GB.
3. **Copying a key that was never set can hide the point that's responsible.** A body may fail at "open" and then sets `file`, and its cleanup copies `file` to `handle`. An outer handler finds `handle` missing in just the cleanup. With a second point after the set, it's missing in just "open".
4. **Floats.** A loop that only copies a NaN still reported a change after 1,000 passes. A pass that turns 0.0 into -0.0 reports none. README.md warns of both.
5. **The slow cases in README.md are as it says, or faster.** 4,000 keys with a jump after each took 0.7 GB, 2,000 nested cleanups 1.3 GB, `blame` after each of 10,000 decisions 5 s, and `keys` after each of 100,000 unsets 4 s.
6. **A copy takes time for the size of its value,** which README.md doesn't say. 10,000 copies of a 100 KB text took 0.57 s, and of a 10-byte one 0.5 ms.
7. **README.md's way to print a status doesn't compile for Text values** in a project that has added the package, though it does in demo/. `"{known.get("id")}"` is refused as `not-printable`, and so is a whole `Blame`. That's Stet's rule for a library's types that hold text or lists. Printing their parts works.
