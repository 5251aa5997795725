# Notes

## Open questions
- What should a loop report if an inner loop has the skip label of an earlier one, as when a function is walked before the loop and again in it? Say that `a` is set, a loop with the skip "S" unsets it, and a second loop's body has that loop again. The second's first pass reports no change, but walking it again adds "S" to `a`'s blame, against rule 5. The ticket also says that a loop which doesn't copy reports exactly as before, so it still does, and README.md asks for a label for each place that a loop is walked from.

## Rules that must always hold
1. A key is definitely set after a join exactly when every finishing branch has it definitely set. It's unset exactly when they all have it unset, and otherwise it's possibly set.
2. Nothing that I do in a dead branch shows after the join. A jump or a failure point from before it died isn't taken back.
3. A branch never sees another's edits, however deeply the forks nest.
4. My joining function is never called for a key that no branch touched, and such a key comes out as it went in.
5. The loop helper reports a change if a pass changed a key's status or value, and otherwise only if its body copied a key. Once it reports none, walking the pass again changes no status or value, and adds no branch to any key's blame.
6. If a key is only possibly set, I'm told a branch that goes without it, and no branch is blamed wrongly. A cleanup is never blamed for a key that it only passed through.
7. Forking, joining, ending a loop's pass and jumping take time for the keys that the branches touched, and not for the rest of the map.
8. In a handler, in a cleanup's walk and after a block, a key is definitely set exactly when every way that gets there has it set, and unset exactly when none has.
9. No way out of a block skips its cleanup, and no handler or walk sees a sibling's edits.
10. A block's joins never call my rule for a key that nothing in the block touched.
11. A body's time and memory grow with its edits plus its points, not with their product or the rest of the map.
12. Right after a copy, the target has the source's status and value, and every branch that's blamed for the source is blamed for the target in the same way.
13. A copy changes no key but its target, and takes constant time on average.
14. Points in a row that see the same edit of a key give my rule that value once, whatever joins lie between them.
15. Asking for a key's blame costs about as much as walking the script did, at most, and takes no time for the points or branches of a join that aren't blamed for it.
16. A pass never adds its loop's skip to the blame of a key that was definitely set before the loop.

## Other rules
- Setting or unsetting a key touches it, even if that leaves it as it was. So does copying another key to it. Each is a new edit, and so is a join of several values.
- A branch is only blamed for going without a key if another finishing branch of its fork touched that key. An edit outside any fork has no branch to blame.
- Passes that follow one another with the same `skipped` label count as one loop for blame, even if they're meant as two. For a key that's set, unset or copied to between them, they count as two.
- If a loop's body has several branches, and only its skip would be to blame for a copy, the first of them that may leave the key missing is blamed.
- A key that the body of a block sets only after its last point is blamed on the handlers that go without it.
- If no branch of a fork finishes, the keys stay as they were before it. So do a block's, if nothing goes on past it.
- Every branch of a fork inside a dead branch is dead. So is every part of a block there, and its cleanup is never walked.
- A branch that jumps to an outer join is dead in its own fork, and counts as a finishing branch of the outer one.
- A cleanup is walked for the jumps first, in the order that their forks were first jumped to, then for the failures, and last for going on past the block.
- A walk's end arrives at its destination when the walk ends, as one branch with one value for each key, however many ways it carries.
