# Notes

## Rules that must always hold
1. Wherever ways meet, a key is definitely set exactly when every way that gets there has it definitely set. It's unset exactly when they all have it unset, and otherwise it's possibly set. That goes for a fork's finishing branches, and for the ways into a handler, into a cleanup's walk and past a block.
2. Nothing that I do in a dead branch shows after the join. A jump or a failure point from before it died isn't taken back.
3. A branch, a handler or a cleanup's walk never sees a sibling's edits, however deeply they nest.
4. My joining function is never called for a key that nothing in the fork or the block touched, and such a key comes out as it went in.
5. The loop helper reports a change if a pass changed a key's status or value, and otherwise only if its body copied a key. Once it reports none, walking the pass again changes no status or value. If I give each loop its own skip label at each place that it's walked from, walking the pass again adds no branch to any key's blame either.
6. If a key is only possibly set, I'm told a branch that goes without it, and no branch is blamed wrongly. A cleanup is never blamed for a key that it only passed through, and a pass never adds its loop's skip to the blame of a key that was definitely set before the loop.
7. Forking, joining, ending a loop's pass and jumping take time for the keys that the branches touched, and not for the rest of the map. But a jump also takes time for the forks that it leaves, and some loops that copy are slower, as README.md lists under "Limits".
8. No way out of a block skips its cleanup.
9. The time and memory for a block's body grow with its edits plus its points, not with their product or the rest of the map. Entering a handler or a walk takes time for the keys that its ways touched.
10. Right after a copy, the target has the source's status and value, and every branch that's blamed for the source is blamed for the target in the same way. A copy changes no other key, and takes constant time on average.
11. Points in a row that see the same edit of a key give my joining function that value once, whatever joins lie between them.
12. Asking for a key's blame takes no time for the points or branches of a join that aren't blamed for it, and costs about as much as walking the script did, at most. The one known exception is a loop around a long chain of loops that copy, as README.md describes under "Limits".

## Other rules
- Setting or unsetting a key touches it, even if that leaves it as it was. So does copying another key to it. Each is a new edit, and so is a join of several values. A join or a block's end that had only one value for a key makes no new edit of it.
- A branch is only blamed for going without a key if another finishing branch of its fork touched that key.
- Passes that follow one another with the same `skipped` label count as one loop for blame, even if they're meant as two. For a key that's set, unset or copied to between them, they count as two.
- If a loop's body has several branches, and only its skip would be to blame for a copy, the first of them that may leave the key missing is blamed.
- A key that the body of a block sets only after its last point is blamed on the handlers that go without it.
- If no branch of a fork finishes, the keys stay as they were before it. So do a block's, if nothing goes on past it.
- Every branch of a fork inside a dead branch is dead. So is every part of a block there, and its cleanup is never walked.
- A branch that jumps to an outer join is dead in its own fork, and counts as a finishing branch of the outer one.
- A point or a jump that goes without a key is blamed for it. If the key was unset on the way there, the blame stays with the branch that unset it.
- The first `next_cleanup` makes the joins for all of the walks.
- A cleanup is walked for the jumps first, in the order that their forks were first jumped to, then for the failures, and last for going on past the block.
- A walk's end arrives at its destination when the walk ends, as one branch with one value for each key, however many ways it carries. It doesn't if the walk dies, fails for certain or jumps out of the block.
