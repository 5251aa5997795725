# Notes

## Open questions
- What is a key after a join where no branch finishes? Read to the letter, "every finishing branch has it definitely set" is then true of every key, even one that has no value to give. Here the keys stay as they were before the fork, and the branch around the fork is dead too, so it adds nothing to its own join.
- Must branches be separate values that can be edited in any order? SPEC.md doesn't say. Here a map is in one branch at a time, and an ended branch can't be entered again. That way no caller can join a branch from another map, or edit a map while it's forked.
- Should a failed join take back a jump that one of its branches made? Here it doesn't, since the jump's way through the script never reaches that join.
- Is a change in blame a change, for the loop helper? Here it isn't, so a caller who reads blame inside a loop has to walk one more pass, and gets too few branches if they forget. Comparing blame would cost each touched key's whole history in every loop.
- Should a loop over floats end by itself? Values are compared with `==`, so one that makes a NaN can run forever unless the value's type has its own `equals`. Taking any two values that hold a NaN as equal would stop some loops too early. The other choice is for `join_pass` to take the comparison as an argument.
- Should `set_by` show that a key may still have a value from outside any fork? Here it doesn't, since there's no label for that. `new` could take one.
- Do long scripts need jumps, deep nesting and `blame` to be faster? Each can take quadratic time, as README.md says under Speed. Faster jumps would have to call the rule less often than is now promised, and faster nesting would need a `join` that doesn't list its keys.

## Rules that must always hold
1. A key is definitely set after a join exactly when every finishing branch has it definitely set. It's unset exactly when they all have it unset, and otherwise it's possibly set.
2. Nothing that I do in a dead branch shows after the join.
3. A branch never sees another's edits, however deeply the forks nest.
4. My joining function is never called for a key that no branch touched, and such a key comes out as it went in.
5. The loop helper says that a pass changed a key's status or value exactly when it did.
6. If a key is only possibly set, I'm told a branch that goes without it, and no branch is blamed wrongly.
7. Forking, joining, ending a loop's pass and jumping take time for the keys that the branches touched, and not for the rest of the map.

## Other rules
- Setting or unsetting a key touches it, even if that leaves it as it was.
- A branch is only blamed for going without a key if another finishing branch of its fork touched that key. An edit outside any fork has no branch to blame.
- Passes that follow one another with the same `skipped` label count as one loop for blame, even if they're meant as two.
- Every branch of a fork inside a dead branch is dead.
- A branch that jumps to an outer join is dead in its own fork, and counts as a finishing branch of the outer one. SPEC.md has no jumps, but without them a loop with a `break` couldn't be checked soundly.
