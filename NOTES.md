# Notes

## Open questions
- **Can a statement be taken back?** The spec doesn't ask for that, so an accepted statement stays for good. To try something out, work on a copy.
- **Do the values settle how two keys relate?** We say no. Many permutations take 0 to 1, so two anchored keys that no chain connects still have no relation. For the same reason, a second relation between two connected keys is refused unless it equals the first, even if both would give the same values.
- **Does a chain have to be the shortest?** We say no. It has no step that could be left out, but a later statement that only repeated what was known may offer a shorter way, and isn't used.
- **Should a program that says `must not panic` be able to use the sets?** The spec doesn't ask for that, and today it's refused at `relate`. The alternative is to prove every guard without the claims, and to have `relate` and `anchor` fail when the count of statements is full.

## Rules that must always hold
1. What I stated and had accepted stays true in every later answer.
2. Every answer follows from what I stated. Its chain has only accepted statements, leads from the one key to the other, and adds up to the answer, even when the order of composition matters.
3. A statement is refused only if it contradicts accepted ones, and the refusal shows which.
4. A refused statement changes nothing.
5. A key has a value exactly when its group has an anchor, and that value agrees with every accepted anchor. So two anchored groups join only if their anchors agree.
6. Every call ends without a panic, unless my relation's own functions don't, or memory or the count of statements runs out.
7. No key is more than log2(n) links from its group's root.
8. A program that adds the package can release without proving any of it. So no `pub` function has a `proved require`, and no module has a `must` line.
9. A program can prove rules 1 and 6 of its own calls from the package's claims. So a claim about when there's an answer doesn't depend on a call of the relation's code, which may not return.

## Other rules
- A key that no accepted statement names is in a group of its own, and `groups()` leaves it out.
- Every key relates to itself by the identity. Any other relation from a key to itself is refused, with an empty chain.
- A statement that repeats what `relation` or `value` already answers is accepted and numbered, but never cited. A refused one takes no number.
- A value is always explained from the earliest anchor in its group, even if the key has a later anchor of its own.
- A `Permutation` is printed without the positions at its end that stay put, so the identity is `[]`.
- `group` and `groups` list keys in the order that accepted statements first named them, and `groups` lists the groups in the order of their first keys.
