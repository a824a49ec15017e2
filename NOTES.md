# Notes

## Open questions
None.

## Rules that must always hold
An accepted statement *stands* until it's withdrawn.

1. A standing statement is true in every answer.
2. Every answer follows from the standing statements. Its chain has only those, leads from the one key to the other, and adds up to the answer, even when the order of composition matters.
3. A statement is refused only if it contradicts standing ones, and the refusal shows which.
4. A refused statement changes nothing, and nor does a failed withdrawal, of one statement or of many, or a failed replacement. So after a refused replacement, the old statement keeps its number and its place.
5. A key has a value exactly when its group has a standing anchor, and that value agrees with every standing anchor. So two anchored groups join only if their anchors agree.
6. Every call ends without a panic, unless my relation's own functions don't, or memory or the count of statements runs out.
7. No key is more than log2(n) links from its group's root.
8. A program that adds the package can release without proving any of it. So no `pub` function has a `proved require`, and no module has a `must` line.
9. A program can prove rules 1 and 6 of its own calls from the package's claims. So a claim about when there's an answer doesn't depend on a call of the relation's code, which may not return.
10. A withdrawn statement leaves no trace. The sets answer, explain, accept and refuse as if they'd been given only the standing statements, in their order and under their numbers.
11. A number never changes and is never reused.
12. Withdrawing or clearing takes about as long as stating that group's standing statements once, whatever else the sets hold or once held. Looking up and listing search nothing.
13. After a replacement, every answer is what withdrawing the old statement and then stating the new one would give. Replacing takes at most a few times as long as those two, even if it's refused, whatever else the sets hold and however their relations, values and keys differ in size.
14. Withdrawing many statements at once leaves every answer just as withdrawing them one by one would. Beyond going through the list, it takes about as long as stating the standing statements of the groups that it touches, once, whatever else the sets hold or once held.

## Other rules
- A key that no standing statement names is in a group of its own, and `groups()` leaves it out.
- Every key relates to itself by the identity. Any other relation from a key to itself is refused, with an empty chain.
- Equal values don't settle a relation. Two anchored keys that no chain connects have none, and a second relation between two connected keys is refused unless it equals the first, even if both would give the same values.
- A statement that follows from earlier standing ones is accepted and numbered, but isn't cited for as long as it does. So a chain needn't be the shortest. A refused statement takes no number.
- A value is always explained from the earliest standing anchor in its group, even if the key has a later anchor of its own.
- A refused replacement fails with the `Contradiction` that stating would give once the old statement was withdrawn, so it never cites the old one. A bad number is reported first, whatever the new statement says.
- A list of numbers to withdraw may be empty, or in any order, and a number that's listed twice counts once. If any doesn't stand, the call fails as withdrawing the first such number in the list would.
- A negative number is one that hasn't been given out.
- A `Permutation` is printed without the positions at its end that stay put, so the identity is `[]`.
- `group` and `groups` list keys in the order that standing statements first name them, with a relation's `from` before its `to`. `groups` lists the groups in the order of their first keys.
