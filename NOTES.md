# Notes

## Rules that must always hold
An accepted statement *stands* until it's withdrawn.

1. A standing statement is true in every answer, and every answer follows from the standing statements. Its chain has only those, leads from the one key to the other, and adds up to the answer, even when the order of composition matters.
2. A statement is refused only if it contradicts standing ones, and the refusal shows which.
3. A call that fails changes nothing. So a refused statement takes no number, and after a refused replacement the old statement keeps its number and its position in the order.
4. A key has a value exactly when its group has a standing anchor, and that value agrees with every standing anchor. So two anchored groups join only if their anchors agree.
5. A withdrawn statement leaves no trace. The sets answer, explain, accept and refuse as if they'd been given only the standing statements, in their order and under their numbers. So withdrawing many at once is the same as withdrawing them one by one, and replacing is the same as withdrawing and then stating.
6. A number never changes and is never reused.
7. Every call ends without a panic, unless the user's relation's own functions don't, or memory or the count of statements runs out.
8. No key is more than log2(n) links from its group's root.
9. A call's time doesn't depend on what else the sets hold or once held, in these ways:
   - Withdrawing or clearing takes about as long as going through the numbers, and stating the standing statements of the groups that it touches, once.
   - Replacing takes at most a few times as long as withdrawing and then stating, even if it's refused, and however the relations, values and keys differ in size.
   - Looking up a statement, or listing those that name a key, searches nothing.
10. A program that adds the package can release without proving any of it. So no `pub` function has a `proved require`, and no module has a `must` line.
11. Such a program can also prove, from the package's claims, that its standing statements are true in every answer, that its calls keep rule 7, and that replacing succeeds exactly when withdrawing and then stating would. So a claim about when there's an answer doesn't depend on a call of the relation's code, which may not return. And each call that can fail claims exactly when it does, in terms of the standing statements.

## Other rules
- Every key relates to itself by the identity. Any other relation from a key to itself is refused, with an empty chain.
- Equal values don't settle a relation. Two anchored keys that no chain connects have none, and a second relation between two connected keys is refused unless it equals the first, even if both would give the same values.
- A refused replacement fails with the very `Contradiction` that stating would give once the old statement was withdrawn.
- A negative number is one that hasn't been given out.
- A `Permutation` is printed without the positions at its end that stay put, so the identity is `[]`.
- `group` and `groups` list keys in the order that standing statements first name them, with a relation's `from` before its `to`. `groups` lists the groups in the order of their first keys.
