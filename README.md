# offsets
This package keeps track of how keys relate to each other, and catches statements that can't all be true. If you tell it that the hall clock is 5 seconds ahead of the kitchen's, and the porch's is 2 ahead, it works out that the hall's is 3 ahead of the porch's, and which statements prove that. It refuses a statement that contradicts earlier ones, and shows you those, so that you can withdraw or replace the wrong one.

It's a union-find whose relations can be differences, parities, permutations, or any reversible transformation of your own.

## Getting started
Add the package to a program with `stet add DIR local/offsets`, where DIR is this folder.

```stet
import big { Integer }
import local/offsets { DisjointSets, Offset, Statement }

fn main() {
  var clocks = DisjointSets<Text, Offset>()
  clocks.relate("kitchen", "hall", Offset(5))  // hall = kitchen + 5
  clocks.relate("kitchen", "porch", Offset(2))
  if clocks.relation("porch", "hall") is some(offset) { Console.print("{offset}") }

  // One known value gives values to all the keys that are connected to it.
  clocks.anchor("hall", Integer.from_int(100))
  if clocks.value("porch") is some(seconds) { Console.print("{seconds}") }

  _ = clocks.relate("porch", "hall", Offset(4)) catch refusal { Console.print("{refusal}") }

  // The refusal cites #1, which was mistyped.
  if clocks.look_up(1) is some(fact) { Console.print("withdrawing that {fact}") }
  clocks.withdraw(1)
  clocks.relate("porch", "hall", Offset(4))
  if clocks.explain("kitchen", "porch") is some(chain) { Console.print("{chain}") }

  // The hall clock is measured again, so #0 is replaced.
  measured = Statement { from: "kitchen", to: "hall", relation: Offset(6) }
  number = clocks.replace(0, :relation(measured))
  if clocks.value("kitchen") is some(seconds) { Console.print("#{number} makes it {seconds}") }
}
```
It prints this:
```text
+3
97
can't accept that porch to hall is +4:
porch to hall is +3, because
  #1: kitchen to porch is +2, so porch to kitchen is -2
  #0: kitchen to hall is +5
withdrawing that kitchen to porch is +2
kitchen to porch is +1, because
  #0: kitchen to hall is +5
  #3: porch to hall is +4, so hall to porch is -4
#4 makes it 94
```
demo/main.stet is a longer program, with a relation of its own.

## The calls
A *statement* is a relation between two keys, or an *anchor*, which gives one key's value. Keys needn't be added first, and those that relations connect form a *group*. Accepted statements are numbered from 0, and each one *stands* until it's withdrawn. Numbers are never reused, and `statement_count` says how many have been given out.

| Call | What it does |
|-|-|
| `relate(from, to, relation)` | States that `relation` takes the value of `from` to the value of `to`, and returns the statement's number. |
| `anchor(key, value)` | States a key's value, and returns the statement's number. |
| `relation(from, to)`, `is_connected(from, to)` | Returns how two keys relate, or none, and whether they do. |
| `explain(from, to)` | Returns that relation as a `Chain`, whose `steps` are the statements that prove it. |
| `value(key)` | Returns the key's value, or none if its group has no anchor. |
| `explain_value(key)` | Returns that value as a `Derivation`, which is the group's earliest anchor and a chain from it. |
| `group(key)`, `groups()` | Lists the key's group, and all the groups. A key that no standing statement names is alone in its group, which `groups()` leaves out. |
| `look_up(number)` | Returns the statement as a `Fact`, or none if it doesn't stand. |
| `numbers_naming(key)` | Lists the numbers of the standing statements that name the key, lowest first. |
| `withdraw(number)` | Takes back a statement. |
| `withdraw_all(numbers)` | Takes back all that are listed. The list may be empty, be in any order, or repeat a number. |
| `clear(key)` | Takes back the statements that `numbers_naming` lists, and returns that list. |
| `replace(number, fact)` | Withdraws a statement, states another of either kind about any keys, and returns its new number. |

A `Fact` is `:relation(Statement { from, to, relation })` or `:anchor(Anchor { key, value })`. Chains, derivations and refusals can be printed, and their `numbers()` can lead you back to your own records, such as the lines of a file.

After a withdrawal, the sets behave as if they'd been given only the standing statements. A statement that follows from earlier ones is accepted, but isn't cited until a withdrawal makes it needed, so a chain isn't always the shortest.

### When a call fails
A call that fails changes nothing, so **if a replacement is refused, the old statement still stands.** A refused statement fails with a `Contradiction`, which holds the statement and the evidence against it.

| Case | Why it was refused |
|-|-|
| `:relation_differs(stated, chain)` | The keys already relate in another way. |
| `:anchors_disagree(stated, from, to)` | It would join two anchored groups whose values don't fit it. |
| `:value_differs(stated, derivation)` | The key already has another value. |

If no statement stands under a number, the call fails with a `WithdrawalError`, which is `:not_given_out(number)` or `:already_withdrawn(number)`. It can be printed too. `withdraw_all` reports the first such number in its list.

`replace` can fail in either way, and checks the number first. To tell the two apart, name your type, as in `type Refusal = Contradiction<Text, Offset>`, and match `Refusal(refusal)` and `WithdrawalError(error)`. Stet doesn't let one function pass on the Contradictions of two differently typed sets, so catch one of them, as the demo's `main` does.

## Relations
| Type | What it does | Its values |
|-|-|-|
| `Offset(5)` | Adds a whole number of any size, which is its `amount`. | `big.Integer` |
| `Parity.same`, `Parity.opposite` | Keeps a value, or flips it. | `Bool` |
| `Permutation.of([1, 2, 0])` | Takes each position to the one listed there, and leaves any other alone. It's none if the list isn't a permutation. | `Int` |

For a type of your own, give it a line for `Relation`, in which `a.then(b)` does `a` first. The type has to be exact, so floats won't do. The sets trust it to keep the laws of a group, and may give wrong answers if it doesn't, so test it with `broken_law`.

```stet
import local/offsets/relation { Relation, broken_law }

data Toggle { switches: u8 }

Toggle is Relation {
  Value = u8

  fn identity() -> Toggle { Toggle { switches: 0 } }
  fn then(self, next: Toggle) -> Toggle { Toggle { switches: @switches ^ next.switches } }
  fn inverse(self) -> Toggle { self }
  fn apply(self, value: u8) -> u8 { value ^ @switches }
}

test "toggles keep the laws" (a: Toggle, b: Toggle, c: Toggle, value: u8) {
  expect broken_law(a, b, c, value) is none
}
```

## Time and memory
With n keys, a statement or an answer takes O(log n) compositions, which is a microsecond or two for a million keys and `Offset`. Evidence takes that again for each of its steps. Every refusal builds its evidence, so to try many statements that may be false, compare with `relation` and `value` first.

A withdrawal rebuilds each group that it touches, once, so it takes about as long as stating those groups' standing statements afresh. Other groups and earlier withdrawals add nothing to that. `replace` takes at most a few times as long as withdrawing and then stating, even if it's refused. It needs the memory of both the old group and the new one until it returns.

Each statement is kept with a copy of its keys. A withdrawn one leaves an empty slot, and so does a key that's no longer named, which `groups` has to step over.

### Many single calls in one large group are slow
Each `withdraw`, `clear` or `replace` rebuilds the whole group. Replacing each relation of a line of 8,000 takes about 10 seconds, and twice as many take at least four times as long. Use `withdraw_all` instead, with which a line of 100,000 is withdrawn and stated again in about 80 ms.
- To measure a group again, withdraw the old measurements, and then state the new ones. The old ones are gone even if a new one is refused, so copy the sets first if you may want to go back.
- To clear many keys, write `sets.withdraw_all(keys.flat_map(key => sets.numbers_naming(key)))`.

### One large relation can make its whole group large
Each key keeps a composed relation to some other key of its group. So at worst, a group of n keys takes **n times the size of the largest relation between any two of them,** on top of its statements, which may each be kept twice. Each composition in that group may then be as large, and as slow. Whether this happens depends on the order and direction of the statements, so plan for the worst.

A `Permutation` takes 8 bytes for each position up to the highest that any of the group's statements moves. An `Offset` takes the size of the group's largest amount, and log2(n) bits more, and a `Parity` never grows. A relation that grows as it's composed, such as a word or an exact ratio, can make a line of n small statements take memory in proportion to n².

For example, relate 0 to -1 by the permutation that swaps positions 100,000 and 100,001, which takes 800 KB. Then relate 0 to each of 1 to 2,000 by [1, 0]. That takes 1.5 GB and a second. Withdrawing one of the small statements takes another second, and replacing it briefly takes 3 GB. If the first is stated as -1 to 0, the same statements take 13 MB and 6 ms.

## What's proved
These hold after any run of calls, for the package's three relations. Within the limits below, they also hold for a relation of your own that keeps the laws, whether or not its order matters. meaning.stet defines what it takes for evidence to be right.
- **The answers are just what the standing statements imply.** Each standing statement is true in every answer. Two keys have a relation exactly when a chain of standing statements connects them, a key has a value exactly when such a chain leads to it from a standing anchor, and all such chains agree.
- **The evidence is right.** An explanation is such a chain, quotes its statements as they were made, and visits no key twice. That of a value starts from the group's earliest anchor. A statement is refused exactly when the standing ones give evidence that it's false. The refusal holds such evidence, which for a replacement never cites the old statement.
- **A change does just what it says.** Stating adds one statement under the next number, and withdrawing or clearing takes away just the statements that it should. Replacing succeeds exactly when withdrawing and then stating would, and leaves the same sets.
- **A call that fails changes nothing.** A `WithdrawalError` comes exactly when a number doesn't stand, and gives that number and the right reason.
- **Lookups and lists are exact.** Each has just the statements, keys or groups that it should, once each, and a key's numbers are lowest first.
- **No key is more than log2(n) links from its group's root.** The times above rest on that.

For the package's three relations, it's also proved that they keep the laws, that `Offset` adds exactly, and that `Permutation.of` accepts just the permutations. With those relations and Int keys, every call is proved to end without a panic, so a statement that contradicts nothing is accepted.

### The limits of the proofs
- A call can still run out of memory, and the count of statements overflows after 2^56 of them.
- Nothing proves that your own relation keeps the laws, or that its functions return. The proofs need them to return for *every* input, so they don't cover one that could overflow, as adding Ints can, or outgrow memory, as ratios of big numbers can. `Offset` has a proof of its own.
- The proofs also need `==` to notice every difference. So they don't cover a relation or a value that has its own `equals`, or holds a Map or a Set, whose `==` ignores order.
- `stet add` still reports calls of `panic`, unproved guards and loops that may not end, since it doesn't read the claims. The guards stay in your build as run-time checks.

### Using the proofs in your own
Put a claim on your function, and cite `is_lawful()` of `Offset`, `Parity` or `Permutation`, as slow/promises.txt does. That's also the only way to prove that a change ends without a panic on a relation of your own, and that proof may need steps.

Your program can prove that replacing succeeds exactly when withdrawing and then stating would, for any of the three relations, with no step but that citation. test/importer/replacing.txt is such a program. After a replacement, your proof can use which statements stand, and so every relation and value, but not that the sets are identical to those of the two calls.

A program that says `must not panic` can only ask questions, and call `anchor` under a claim of its own. To make the other calls, say `must only panic explicitly`, and put `claim never panics except [offsets.count_statement]` on your function.

## What's only tested
- Random runs of calls are compared with a plain list of statements, on the three relations and on one with its own `equals`. Only these check the order of groups and of their keys, that no chain cites a statement that follows from earlier standing ones, and that a refusal visits no key twice and needs each statement that it cites.
- Examples check `numbers()`, how things are printed, that `Offset(5)` has the amount 5, that `Parity.opposite` flips a value, and that `broken_law` catches each broken law.
- Scripts run the calls on a million keys, and check that `replace` takes at most five times as long as withdrawing and then stating, on relations, values and keys of very mixed sizes. The other times and the memory above were measured by hand, and no check bounds them.
- A script checks that a program can add the package and release, and that the examples above work as shown. slow/promises.sh, which is run by hand, has such programs prove their own claims from an empty cache: about every call with Text keys, and about when replacing succeeds with Int keys too.
