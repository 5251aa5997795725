# forkmap

A map that forks for each branch of a decision and rejoins the branches with your rule. It's for a checker that walks a script or a questionnaire, and has to know what's true after an if-else, whichever way it went. Each key comes out as definitely set, possibly set or unset, with the branches responsible.

Add it to a Stet project with `stet add DIR local/forkmap`, where DIR is this folder.

```stet
import local/forkmap { ForkMap }

fn main() {
  // The types are those of the keys, the values and the branches' labels.
  var known = ForkMap<Text, Int, Text>.new()

  known.fork("adult")
  known.set("fare", 10)
  known.set("license", 1)
  known.next_branch("child")
  known.set("fare", 4)
  known.next_branch("turned away")
  known.mark_dead()
  known.join((_key, a, b) => max(a, b))

  Console.print("{known.get("fare")}")  // definitely_set(10)
  Console.print("{known.get("license")}")  // possibly_set(1)
  Console.print("{known.blame("license").missing_in.join(", ")}")  // child
}
```

The map is always in one branch, which is the one that it reads and edits, so you walk a decision's branches one after another. To nest a decision, fork again inside a branch. An `if` with no `else` still needs a `next_branch` for the way that skips it. demo/main.stet is a whole checker, with nested decisions and a loop.

| Call | What it does |
|-|-|
| `set(key, value)`, `unset(key)` | Edits the current branch. |
| `get(key)` | Returns `:definitely_set(value)`, `:possibly_set(value)` or `:unset`. |
| `blame(key)` | Returns `set_by`, the branches whose values the key may have, and `missing_in`, those that unset it or went without it. It names the innermost ones. |
| `keys()` | Lists the keys that are definitely or possibly set. |
| `fork(label)` | Starts a decision, and enters its first branch. |
| `next_branch(label)` | Ends that branch, and enters another that starts from the map as it was at the fork. |
| `mark_dead()` | Says that the current branch never finishes, as after a `return`. `is_dead` reads the mark. |
| `join(rule)` | Ends the last branch, joins those that finish, and returns the keys that they touched. |
| `join_pass(label, rule)` | Joins a loop's body with a branch that skips it, and returns whether anything changed. |
| `jump_to_join(depth, label)` | Sends the current branch to the join of a fork around it, as a `break` does. |
| `depth()` | Returns the number of open forks. |

`rule(key, a, b)` combines two of a key's values, and isn't called if there's only one. The value from before the fork comes first, and only once, if any finishing branch kept it. The others follow in the order that their branches ended, and a jump ends as soon as it's made.

If the rule fails, so does the join. The fork is over, all of its branches are dropped, and `get`, `blame` and `is_dead` answer as they did before it. But a jump isn't taken back. If one of those branches had jumped to an outer fork, its edits still arrive at that fork's join.

An edit outside any fork has no branch to name, so a key may have a value that `set_by` doesn't account for. To have those named too, put a fork with one branch around the whole script.

If no branch finishes, the branch around the fork is dead too. Nothing runs there, so test `is_dead` before you report a key as unset.

## Loops

```stet
loop {
  known.fork("loop body")
  known.set("fare", min((known.get("fare").value() else 0) + 5, 20))
  if not known.join_pass("loop skipped", (_key, a, b) => max(a, b)) { break }
}
```

This ends once a pass changes no key's status or value, so the values have to stop growing at some point. They're compared with `==`, so a loop that makes a NaN may never end, and a change from 0.0 to -0.0 is missed. If your values hold floats, give their type an `is Equal` that compares the floats' `bits()`.

A change in blame doesn't count, so the last pass may not have seen what the rest of the body adds to it. If you read `blame` inside the body, or jump from there to somewhere past the loop's end, as for a `return`, walk one more pass after `join_pass` returns false, and report that one. The demo does so. It can double the work for each level of nested loops.

Give every pass of a loop the same label for the branch that skips it, and give each loop its own. That branch is then only blamed for a key that may be missing before the loop, and not for one that just the body unsets.

For a `continue`, jump to the body's fork. For a `break`, put a fork with one branch around the whole loop, jump to that, and join it afterward. Don't just mark either as dead, since the code after the loop would never see its edits.

## Speed

`fork`, `get`, `set` and `unset` take constant time on average, at any depth. Ending a branch and joining take time for the keys that the branches touched, whatever the size of the map. Half a million decisions in a row take about half a second. A key is joined again at each level around its edit, so 2,000 nested forks that each set a different key take about a second and 300 MB. Give a long else-if chain one fork with many branches instead.

A jump takes time for the forks that it leaves, and copies every key that has been touched on the way from its target's fork to it. The copies are kept until that join. So one branch that sets 4,000 keys, and may jump out after each, makes 8 million of them, which takes a few seconds and up to 1 GB.

To answer `blame`, a key keeps a record of each join that it has been through since it was last set or unset. Each call reads all of those records again, with their branches, however few labels it returns. One call after 10,000 decisions that touch the key takes about a millisecond, but a call after each of them takes 5 to 10 s in all. So ask for blame only when you have something to report. `keys` takes time for the whole map, which still holds each key that has been unset. If you set and unset 100,000 keys in turn and call `keys` for each, that takes about 8 s.

## What's proved

About a key's status and value:

- After a join with any finishing branch, a key is definitely set exactly when every finishing branch has it definitely set, and unset exactly when they all have it unset.
- A touched key's value is what the rule makes of the finishing branches' values, in the order given above. That's proved for a rule that edits nothing and uses no ports.
- With any rule, a key that has only one value on offer gets it, and if only one branch finishes, every key has the status and value that it had there.
- A dead branch gives its join nothing: no status, no value and nobody to blame.
- Whatever a branch does, and however deeply it nests, the next branch gets each key's status and value as they were at the fork.
- The rule is never called for a key that no finishing branch touched, and such a key keeps its status, value and blame.
- A jump from a live branch adds one finishing branch to its target, with every key as it is at the jump. A jump from a dead one adds nothing.
- `join_pass` returns true exactly when some key's status or value differs from before the pass, going by `==`.
- If the rule fails, each key has the status, value and blame that it had at the fork. The outer forks keep their finishing branches, including any that jumped there.
- `keys` lists exactly the keys that aren't unset.

About blame:

- A key that's only possibly set always has a branch in `missing_in`. One that's definitely set has none, and one that's unset has none in `set_by`.
- After `set` or `unset`, `blame` names just the current branch, or nobody outside a fork.
- After a join, a touched key's blame has exactly the labels that it had at the ends of the finishing branches. `missing_in` also gains each of them that left the key alone without having it definitely set. The exception is the branch that skips a pass, if the key comes straight from another pass with that label.

About crashes:

- Every call ends, and doesn't panic, as long as the rule does the same and the call has the fork that it needs. That leaves out running out of memory, and a map's count of its branches or joins, which would overflow at 2^56. `stet add` still reports one `panic`, four guards and one loop, since it doesn't read claims. One of those guards is that count, and `every_call_is_safe` in proved.stet rules out the rest.

The proofs are checked for maps whose keys, values and labels are Ints, with any rule (proved.stet). The claims on the calls that the demo makes, jumps included, are also checked for its types and its rule. A program that imports the package proves none of them again, unless a claim of its own relies on one.

## What's only tested

- The value of a key that has several, if the rule edits something or uses a port. The code is the same as for any other rule.
- That the rule isn't called for a key with only one value. The proofs only say that the key gets that value.
- The order of the lists that `blame`, `keys` and `join` return, and that none has an item twice.
- That joining gives the same statuses as following every way through a script. The main test compares the package with a model that does, on generated scripts with dead branches, jumps and rules that fail.
- That a whole loop settles on the statuses that its ways give, that nobody is blamed unless such a way goes through their branch, and that after one more pass, blame names every branch whose edit may be the last. tests/loops.tests checks those on generated scripts with nested loops and jumps.
- Speed. test/scale.stet runs half a million joins, loops, jumps and failed joins in very large, wide and deep maps, against a time limit.

It's checked at run time that `next_branch`, a join or a jump has an open fork to act on, and the call panics if there's none.
