# offsets
A union-find that records how its keys relate: by differences, parities, permutations, or any reversible transformation of your own. It answers how two connected keys relate, gives values to a whole group from one anchor, and refuses a contradiction with the accepted statements that rule it out. If one of those is the wrong one, you can withdraw or replace it.

Add it to a program with `stet add DIR local/offsets`, where DIR is this folder.

```stet
import big { Integer }
import local/offsets { DisjointSets, Offset, Statement }

fn main() {
  var clocks = DisjointSets<Text, Offset>()
  clocks.relate("kitchen", "hall", Offset(5))  // hall = kitchen + 5
  clocks.relate("kitchen", "porch", Offset(2))
  if clocks.relation("porch", "hall") is some(offset) { Console.print("{offset}") }

  clocks.anchor("hall", Integer.from_int(100))
  if clocks.value("porch") is some(seconds) { Console.print("{seconds}") }

  _ = clocks.relate("porch", "hall", Offset(4)) catch refusal { Console.print("{refusal}") }

  // The refusal cites #1, which was mistyped.
  if clocks.look_up(1) is some(fact) { Console.print("withdrawing that {fact}") }
  clocks.withdraw(1)
  clocks.relate("porch", "hall", Offset(4))
  if clocks.explain("kitchen", "porch") is some(chain) { Console.print("{chain}") }

  // The hall clock is measured again, so #0 is replaced.
  measured = Statement { from: "kitchen", to: "hall", relation: Offset(6) }
  number = clocks.replace(0, :relation(measured))
  if clocks.value("kitchen") is some(seconds) { Console.print("#{number} makes it {seconds}") }
}
```
```text
+3
97
can't accept that porch to hall is +4:
porch to hall is +3, because
  #1: kitchen to porch is +2, so porch to kitchen is -2
  #0: kitchen to hall is +5
withdrawing that kitchen to porch is +2
kitchen to porch is +1, because
  #0: kitchen to hall is +5
  #3: porch to hall is +4, so hall to porch is -4
#4 makes it 94
```

demo/main.stet is a longer program, with a relation of its own.

## The calls
| Call | What it does |
|-|-|
| `relate(from, to, relation)` | States that `relation` takes the value of `from` to the value of `to`. |
| `anchor(key, value)` | States a key's value. |
| `relation(from, to)`, `is_connected(from, to)` | How two keys relate, or none, and whether they do. |
| `explain(from, to)` | That relation as a `Chain`, whose `steps` are the statements that prove it. |
| `value(key)` | The key's value, or none if its group has no anchor. |
| `explain_value(key)` | That value as a `Derivation`: an anchor, and a chain from it. |
| `group(key)`, `groups()` | The keys that are connected to one, and all such groups. |
| `withdraw(number)` | Takes back a relation or an anchor. |
| `withdraw_all(numbers)` | Takes back all that are listed, in about the time that stating their groups once takes. |
| `replace(number, fact)` | Withdraws a statement and states another, and returns the new one's number. |
| `clear(key)` | Withdraws every standing statement that names the key, and returns their numbers, lowest first. |
| `look_up(number)` | The statement as it was made, or none if it doesn't stand. It's a `Fact`, which is `:relation(statement)` or `:anchor(anchor)`. |
| `numbers_naming(key)` | The numbers of the standing statements that name the key, lowest first. |

Keys needn't be added first. Accepted relations and anchors are numbered together from 0, and `relate` and `anchor` return that number. Evidence cites statements by it, so `numbers()` on a chain, a derivation or a refusal can lead back to your own records, such as the lines of a file.

A refused statement fails with a `Contradiction`, which has the statement and the evidence:

| Case | Why |
|-|-|
| `:relation_differs(stated, chain)` | The keys already relate in another way. |
| `:anchors_disagree(stated, from, to)` | It would join two anchored groups whose values don't fit it. |
| `:value_differs(stated, derivation)` | The key already has another value. |

Stet doesn't let one function pass on the Contradictions of two differently typed sets, so catch one of them, as the demo's `main` does.

### Withdrawing
An accepted statement *stands* until it's withdrawn. The sets always answer, explain, accept and refuse as if they'd been given only the standing statements, in their order and under their numbers. A statement that follows from earlier standing ones is accepted and numbered, but isn't cited until it's needed, so a chain needn't be the shortest. A key that no standing statement names is in a group of its own, which `groups()` leaves out. Numbers never change and are never reused, and `statement_count` includes withdrawn ones.

A withdrawal that fails changes nothing. Its `WithdrawalError` is `:not_given_out(number)` or `:already_withdrawn(number)`, and can be printed.

### Changing many statements
**Many single calls in one large group are slow,** since each `withdraw`, `clear` or `replace` rebuilds the whole group. Replacing each relation of a line of 8,000 takes about 10 seconds, and twice as many take at least four times as long. `withdraw_all` rebuilds each group just once, so use it instead:
- **To measure a group again,** pass it the numbers of the old measurements, and then state the new ones. The statements that you keep, such as the anchors, keep their numbers. The old ones are gone even if a new one is refused, so copy the sets first if you may want to go back.
- **To clear many keys,** write `sets.withdraw_all(keys.flat_map(key => sets.numbers_naming(key)))`.

The list may have relations and anchors of any groups, in any order. A number that's listed twice counts once, and an empty list does nothing. Afterwards, every answer is what withdrawing each of them would give. If any listed number doesn't stand, nothing is withdrawn, and the call fails as `withdraw` would for the first such number in the list.

### Replacing
`replace` leaves the sets just as `withdraw` and then `relate` or `anchor` would. The new statement is a `Fact` from `look_up`, or one that you write: `:relation(Statement { from, to, relation })` or `:anchor(Anchor { key, value })`. It may be of either kind and name any keys. It takes the next number, even if it says what the old one said.

A replacement that fails changes nothing, so **the old statement still stands if the new one is refused.** It fails with a `WithdrawalError` if no statement stands under the number, or else with a `Contradiction` if the new statement contradicts the other standing ones. Either can be printed. To tell them apart, name your type, as in `type Refusal = Contradiction<Text, Offset>`, and match `Refusal(refusal)` and `WithdrawalError(error)`.

### Costs
With n keys, a statement or an answer takes O(log n) compositions, and evidence takes O(log n) more for each of its steps. Every refusal builds its evidence, so to try many statements that may be false, compare with `relation` and `value` first. With a million keys and `Offset`, a statement or an answer takes a microsecond or two.

`withdraw` and `clear` rebuild one group, once, so they take about as long as stating its standing statements afresh: O(m log m) for m of them. Other groups add nothing to that, and nor do statements that were withdrawn earlier. It's about 2 microseconds for a group of ten keys, and 40 ms to clear a hub that leaves 200,000 statements standing. `look_up` copies one statement, and `numbers_naming` copies one list, with no search.

`withdraw_all` goes through its list, and then takes about as long as stating the standing statements of the groups that it touches, once. Here too, other groups and earlier withdrawals add nothing. Withdrawing a line of 100,000 relations and stating them again takes about 80 ms.

`replace` usually takes a little longer than withdrawing and then stating, and a few times as long at most, whether it's accepted or refused, and however the relations differ in size. It keeps the old statement's group aside until it knows which, and a refusal just moves that back. No other group is rebuilt or copied.

Memory grows with every accepted statement, since each is kept with a copy of its keys. A withdrawn one leaves an empty slot. A key that drops out keeps its slot too, which `groups` has to step over.

### Large relations
**Memory doesn't follow the size of what you stated if the relations differ in size.** Each key also keeps a composed relation to some other key of its group. So at worst, a group of n keys takes **n times the size of the largest relation between any two of them,** on top of its statements, which may each be kept twice. Whether it does depends on the order and direction of the statements, so plan for the worst. Other groups aren't affected.

| Relation | At worst, each key of a group takes |
|-|-|
| `Permutation` | 8 bytes for each position up to the highest that any of the group's statements moves. |
| `Offset` | The size of the group's largest amount, and log2(n) bits more. |
| `Parity`, or your own of a fixed size | That fixed size. |
| Your own that grows as it's composed | The size of a whole chain, composed. |

**So long chains can do the same,** even if every statement is small, with relations such as words or exact ratios. If the sizes add up as they're composed, a line of n keys can take memory in proportion to n².

Time suffers in the same way. Each of a call's O(log n) compositions may be of that largest size, even between keys whose own relation is small, and a rebuild pays that for each statement of the group. `replace` holds the old group while it builds the new one, so it needs the memory of both until it returns.

For example, relate 0 to -1 by the permutation that swaps positions 100,000 and 100,001, which takes 800 KB. Then relate 0 to each of 1 to 2,000 by [1, 0].

| | As above | With the first stated as -1 to 0 |
|-|-|-|
| The program's memory | 1.5 GB | 13 MB |
| Stating all 2,001 | 1 s | 6 ms |
| Asking how 1 relates to 2 | 0.7 ms | 0.1 microseconds |

In the 1.5 GB group, withdrawing or replacing one of the small statements takes 1 s, and replacing it briefly takes 3 GB.

## Relations
| Type | Meaning | Its values |
|-|-|-|
| `Offset(5)` | Adds a whole number of any size, which is its `amount`. | `big.Integer` |
| `Parity.same`, `Parity.opposite` | Keeps or flips. | `Bool` |
| `Permutation.of([1, 2, 0])` | Takes each position to the one listed there. Any other position stays put. It's none if the list isn't a permutation. | `Int` |

For a type of your own, give it a line for `Relation`. `a.then(b)` does `a` first. The type has to be exact, so floats won't do. The sets trust it to keep the laws of a group, so test it with `broken_law`.

```stet
import local/offsets/relation { Relation, broken_law }

data Toggle { switches: u8 }

Toggle is Relation {
  Value = u8

  fn identity() -> Toggle { Toggle { switches: 0 } }
  fn then(self, next: Toggle) -> Toggle { Toggle { switches: @switches ^ next.switches } }
  fn inverse(self) -> Toggle { self }
  fn apply(self, value: u8) -> u8 { value ^ @switches }
}

test "toggles keep the laws" (a: Toggle, b: Toggle, c: Toggle, value: u8) {
  expect broken_law(a, b, c, value) is none
}
```

## What's proved
These hold after any run of calls, for `Offset`, `Parity` and `Permutation`. They also hold for a relation of your own that keeps the laws, whether or not its order matters, within the limits under "Where the proofs stop". meaning.stet defines what it takes for evidence to be right.
- A standing relation or anchor is true in every answer. So two anchored groups never join against their anchors.
- Two keys have a relation exactly when a chain of standing statements connects them, and every such chain gives that same relation. The one from `explain` is such a chain, and quotes its statements as they were made.
- A key has a value exactly when such a chain leads to it from a standing anchor, and all of those give that same value. `explain_value` returns one, from the earliest anchor in the key's group.
- A chain from `explain` or `explain_value` visits no key twice.
- A statement is refused only with evidence, from standing statements, that it's false. A refusal by `relate` or `anchor` changes nothing.
- `withdraw` takes away just that statement, and `clear` just those that name the key. So no evidence cites a withdrawn statement, and nothing is known or refused because of one.
- `withdraw` fails exactly when no statement stands under the number. It then gives that number and the right reason, and changes nothing. No number changes or is reused.
- `withdraw_all` succeeds exactly when every listed number stands, and then takes away just those. So every relation and value is what withdrawing them one by one would give. Otherwise it gives the first that doesn't stand, with the right reason, and changes nothing.
- `replace` succeeds exactly when withdrawing and then stating would both succeed. It leaves the same sets as those two calls, and returns the next number.
- `replace` fails for a bad number just as `withdraw` does. If it refuses the new statement, its evidence never cites the old one. After either failure, the sets hold exactly what they did before.
- `look_up` gives exactly what stands under a number. `numbers_naming` and `clear` list exactly the standing statements that name the key, lowest first, each once.
- `group` lists exactly the keys that are connected to the given one, each once. `groups` lists each such group once, for just the keys that standing statements name.
- No key is more than log2(n) links from its group's root. The times above rest on that.

With the package's three relations, more is proved:
- Every call in the table above ends, and none panics. So a statement that contradicts nothing is accepted. proved.stet shows this with Int keys.
- `Offset` adds exactly. `Parity` and `Permutation` keep the laws, and `Permutation.of` accepts exactly the lists that are permutations.

### Where the proofs stop
- A call can still run out of memory, and the count of statements overflows after 2^56 of them.
- Nothing proves or checks that your own relation keeps the laws, or that its functions return. If it breaks a law, answers may be wrong.
- The proofs of the answers need your relation's functions to return for *every* input, not just those that you use. So they don't cover one that could overflow, as adding Ints can, or outgrow memory, as ratios of big numbers can. `Offset` has a proof of its own.
- They also need `==` to notice every difference. So they don't cover a relation or a value that has its own `equals`, or holds a Map or a Set, whose `==` ignores order. One with its own `equals` is tested.
- `stet add` still reports calls of `panic`, unproved guards and loops that may not end, since it counts those without reading the claims. The guards stay in your build as run-time checks.
- To use these rules in a proof of your own, put a claim on your function, and cite `is_lawful()` of `Offset`, `Parity` or `Permutation`, as slow/promises.txt does. With a relation of your own, that proof may need steps. Of an accepted `replace`, it can use which statements then stand, and so every relation and value, but not that the sets are identical to those of the two calls. It's also the only way to prove that `relate`, `anchor`, `withdraw`, `withdraw_all`, `replace` and `clear` end without a panic on your relation.
- A program that says `must not panic` can't call `relate`, `withdraw`, `withdraw_all`, `replace` or `clear`, and needs a claim of its own to call `anchor`. Say `must only panic explicitly`, and put `claim never panics except [offsets.count_statement]` on your function.

### What's only tested
Most of these are compared with a plain list of statements, on all three relations:
- that no chain cites a statement that follows from earlier standing ones, which settles the chain that's given after a withdrawal of one statement or of many, and that a refusal's chains visit no key twice and need each of their statements;
- the order of groups and of their keys, `numbers`, and how evidence, statements and failures are printed;
- that `Offset(5)` has the amount 5, and that `Parity.opposite` flips a value;
- that `broken_law` catches each broken law, on either side;
- that a million keys work, joined in three orders, and that withdrawing, replacing and clearing work on large sets, as do long lists. The times and the memory above were measured by hand, and no check bounds a call's memory;
- that `replace` takes at most five times as long as withdrawing and then stating, on random sets in which a few relations, values and keys are far larger than the rest;
- that a program can add the package and release, and that the examples above work as shown. `sh slow/promises.sh`, which the gate doesn't run, has such a program claim every call for itself.
