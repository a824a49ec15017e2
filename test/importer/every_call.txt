// This is Stet, for importer.sh. It only compiles in a program that has added the package.

import big { Integer }
import local/offsets { Anchor, DisjointSets, Offset, Parity, Permutation, Statement }
import local/offsets/relation { Relation }
import ./toggle { Toggle }

// The relation mustn't be the identity, and has to change the value.
fn make_every_call<R: Relation>(relation: R, value: R.Value) {
  var sets = DisjointSets<Text, R>()
  {
    sets.relate("a", "b", relation)
    sets.anchor("a", value)
  } catch _ { panic("a true statement was refused") }

  is_right = sets.is_connected("a", "b")
    and sets.relation("a", "b") == relation
    and sets.explain("a", "b")?.numbers() == [0]
    and sets.value("b") == relation.apply(value)
    and sets.explain_value("b")?.numbers() == [1, 0]
    and sets.group("b").size == 2
    and sets.groups().size == 1
  if not is_right { panic("an answer is wrong") }

  var trial = copy sets
  trial.withdraw(1) catch error { panic("{error}") }
  is_withdrawn = trial.value("b") is none
    and trial.look_up(1) is none
    and trial.look_up(0) is some(:relation(_))
    and trial.numbers_naming("a") == [0]
  if not is_withdrawn { panic("the anchor has left a trace") }
  if trial.clear("b") != [0] or trial.groups().size != 0 { panic("the key wasn't cleared") }

  var emptied = copy sets
  emptied.withdraw_all(sets.numbers_naming("a")) catch error { panic("{error}") }
  if emptied.groups().size != 0 { panic("a listed statement still stands") }

  var mended = copy sets
  {
    mended.replace(1, :anchor(Anchor { key: "c", value }))
    mended.replace(0, :relation(Statement { from: "c", to: "b", relation }))
  } catch _ { panic("a replacement failed") }
  if mended.explain_value("b")?.numbers() != [2, 3] { panic("a replacement isn't cited") }

  _ = sets.anchor("b", value) catch _ { return }
  panic("a contradiction was accepted")
}

fn main() {
  make_every_call(Offset(5), Integer.from_int(100))
  make_every_call(Parity.opposite, true)
  make_every_call(Permutation.of([1, 2, 0]) else never, 0)
  make_every_call(Toggle { switches: 3 }, 1)
}
