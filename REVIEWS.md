# Reviews

## 2027-01-07, after `replace` was added
No bug found.

### What was tried
All of it was done from a separate program that added the package.
- **120,000 random calls** on permutations of mixed sizes, with 2 to 25 keys, some of them odd text (empty, a newline, two spellings of é). Most statements were true of a hidden answer, so there were many cycles and spare anchors. 13,345 replacements were accepted and 5,831 refused. After each call, every chain, value, group order and printed refusal matched fresh sets that were given only the standing statements.
- **Edges:** the smallest and largest Int as offsets, an offset of a million digits, a key related to itself, numbers that are negative, withdrawn or not given out, and telling `replace`'s two failures apart as README.md says.
- **Other types:** decimals, byte lists, optionals, tuples, records and Offsets as keys. Relations of my own: one on big numbers whose order matters, and one that holds a Set. Their answers were right.
- **A million keys or statements:** lines joined in four orders, a hub, one statement repeated, and anchored keys that were then joined. One replacement in such a group took at most 1.2 s, or 2.2 s if refused. Replacing one statement two million times took 0.6 s, so withdrawn statements don't slow it. The ticket's case 7, with 100,000 refusals added, took 2 s even by `stet run`.

### Gaps for the owner to decide
None of these breaks the spec or the ticket, and README.md tells of each.
1. **Replacing many statements in one group takes quadratic time.** Each call rebuilds the group, even if only the amount changes. Replacing every relation of a line, +1 by +2, took 0.8 s for 2,000 relations, 2.8 s for 4,000 and 11 s for 8,000. At that rate 100,000 would take half an hour, while stating them afresh takes under a second. Someone who measures everything again should build new sets. Is a call that replaces many at once wanted?
2. **A key that drops out is never freed.** After one statement was replaced a million times, each time with a new key, `groups()` took 1.3 ms to list the one group of two keys. With no dropped keys it takes 0.1 microseconds. A long-running program with ever new keys keeps growing.
3. **A program that says `must not panic` can only ask questions, or anchor under a claim of its own.** `stet prove` rejects it for `relate`, `withdraw` and `clear`. README.md named only `relate` and `replace`. The way round that it gives does work.
4. **A relation of your own that can overflow is outside the proofs, and can panic in a later call.** With one that adds Ints, a to b and b to c, each +5,000,000,000,000,000,000, were both accepted. A later `relate` in that group panicked with an overflow. `Offset` has no such limit.

## 2027-01-07, a second look
No wrong answer, lost data or panic found. One promise about time fails on unusual input, which is gap 5.

### What was tried
All of it was done from separate programs that added the package.
- **150,000 random calls against a model written in Python,** on all three relations, with 4 to 3,000 keys. They included `clear`, going back to an earlier copy, replacing a statement with itself, and offsets around 2^64 and 2^128. Every printed chain, value, group and list matched, as did 16,457 refusals. That held in a native release, in JavaScript and in WebAssembly.
- **Relations outside the proofs:** words of a free group, and unreduced big fractions with their own `equals`. A program with both released, and 5,000 calls on each matched a hidden answer. Floats refuse 0.3 after 0.1 and 0.2, and `broken_law` rejects them, as README.md warns. A key with its own `equals` doesn't compile, so two spellings of one key can't get mixed up.
- **What else the sets hold or held:** replacing in a small group took at most twice as long beside a million anchors, and no longer once those were cleared. A million keys that were multiples of 2^20, 2^32 or 2^43 took under 0.4 s.
- **A line of a million keys:** a refusal of 40 MB printed in 0.2 s, and explaining every neighboring pair took 0.1 s. Four tasks each withdrew from a copy of their own, and the original was unchanged.

### More gaps for the owner to decide
5. **A refused replacement can take 100 times as long as withdrawing and stating.** The ticket and rule 13 of NOTES.md say a few times, and README.md says about twice. Relate 0 to -1 by the permutation that swaps positions 100,000 and 100,001 (#0), and then 0 to each of 1 to 2,000 by [1, 0]. Replacing #0 with 0 to 1 by [0, 2, 1] is rightly refused, in 0.9 s. Withdrawing #0 and then stating that takes 9 ms. With positions 1,000 and 1,001 it's 7 ms against 0.5 ms. It isn't counted as a bug, since it needs one relation far larger than the rest, and took no longer than stating the group had. Should the promise make an exception for it?
6. **One large relation can make every later key of its group as large, depending on its direction.** The 2,001 statements of gap 5 took 1.3 s and 1.5 GB. With #0 turned around, as -1 to 0, which says the same thing, they took under 1 ms and 13 MB. At that rate 30,000 keys would need over 20 GB. README.md counts time in compositions, and doesn't tell of this memory.
7. **Many refusals in one long group take quadratic time,** since each builds its chain even if nobody reads it. On a line of 20,000 keys, refusing one statement from the first key to each key took 15 s, and 10,000 took 3 s. Comparing with `relation` first, as README.md advises, took 2 ms.
8. **Clearing a group's keys one at a time is quadratic too,** like gap 1. Clearing the 20,000 leaves of one hub took 18 s, and 10,000 took 4 s. A call that changes many statements at once should cover withdrawing as well.
