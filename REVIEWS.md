# Reviews

## 2027-01-07, after `replace` was added
No bug found.

### What was tried
All of it was done from a separate program that added the package.
- **120,000 random calls** on permutations of mixed sizes, with 2 to 25 keys, some of them odd text (empty, a newline, two spellings of é). Most statements were true of a hidden answer, so there were many cycles and spare anchors. 13,345 replacements were accepted and 5,831 refused. After each call, every chain, value, group order and printed refusal matched fresh sets that were given only the standing statements.
- **Edges:** the smallest and largest Int as offsets, an offset of a million digits, a key related to itself, numbers that are negative, withdrawn or not given out, and telling `replace`'s two failures apart as README.md says.
- **Other types:** decimals, byte lists, optionals, tuples, records and Offsets as keys. Relations of my own: one on big numbers whose order matters, and one that holds a Set. Their answers were right.
- **A million keys or statements:** lines joined in four orders, a hub, one statement repeated, and anchored keys that were then joined. One replacement in such a group took at most 1.2 s, or 2.2 s if refused. Replacing one statement two million times took 0.6 s, so withdrawn statements don't slow it. The ticket's case 7, with 100,000 refusals added, took 2 s even by `stet run`.

### Gaps for the owner to decide
None of these breaks the spec or the ticket, and README.md tells of each.
1. **Replacing many statements in one group takes quadratic time.** Each call rebuilds the group, even if only the amount changes. Replacing every relation of a line, +1 by +2, took 0.8 s for 2,000 relations, 2.8 s for 4,000 and 11 s for 8,000. At that rate 100,000 would take half an hour, while stating them afresh takes under a second. Someone who measures everything again should build new sets. Is a call that replaces many at once wanted?
2. **A key that drops out is never freed.** After one statement was replaced a million times, each time with a new key, `groups()` took 1.3 ms to list the one group of two keys. With no dropped keys it takes 0.1 microseconds. A long-running program with ever new keys keeps growing.
3. **A program that says `must not panic` can only ask questions, or anchor under a claim of its own.** `stet prove` rejects it for `relate`, `withdraw` and `clear`. README.md named only `relate` and `replace`. The way round that it gives does work.
4. **A relation of your own that can overflow is outside the proofs, and can panic in a later call.** With one that adds Ints, a to b and b to c, each +5,000,000,000,000,000,000, were both accepted. A later `relate` in that group panicked with an overflow. `Offset` has no such limit.
