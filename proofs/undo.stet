// Why a refused replacement changes nothing, and an accepted one is the same as two calls.

part of offsets

// Whether `sets` differ from `before` only by this withdrawal, and this has all that it took out.
spec fn Undo.can_restore<K: Key + Owned + Copy, R: Relation>(
  self,
  sets: DisjointSets<K, R>,
  before: DisjointSets<K, R>,
) -> Bool {
  identical(sets.keys, before.keys)
    and is_without(sets.standing, before.standing, [@number])
    and @number < before.standing.size
    and identical(@fact, before.standing[@number])
    and before.forest.has_tree(@tree)
    and before.forest.is_saved_in(@tree.members, @nodes)
    and sets.forest.matches_outside(before.forest, @tree.root)
    and before.mentions.are_entries_with(@number, @entries)
    and sets.mentions.matches_apart_from(before.mentions, @number)
    and identical(@anchor, before.anchors.get(@tree.root))
    and every node: Size {
      @tree.members.has(node) or identical(sets.anchors.get(node), before.anchors.get(node))
    }
}

// Nothing reads the order of the entries in `anchors`.
spec fn DisjointSets.is_identical_but_for_anchor_order(self, other: DisjointSets<K, R>) -> Bool {
  identical(@keys, other.keys)
    and identical(@forest, other.forest)
    and identical(@standing, other.standing)
    and identical(@mentions, other.mentions)
    and every root: Size { identical(@anchors.get(root), other.anchors.get(root)) }
}

// The sets that replacing would leave, or none if it would fail. It's only here for its claim. If
// that were on `replace`, each importer who relies on that call would have to prove it again for
// their own types, and `stet prove` gets stuck on it there.
internal fn DisjointSets.after_replacing(
  self,
  number: Int,
  fact: Fact<K, R>,
) -> DisjointSets<K, R>? {
  claim if @after_two_calls(number, fact) returns by_hand { identical(result, by_hand) }

  // A step of the proof: keeping what a withdrawal takes out makes no difference to the sets.
  var dropping = self, keeping = self
  dropping.withdraw(number) catch _ {}
  _ = keeping.set_aside(number) catch _ {}
  prove identical(dropping, keeping)

  var sets = self
  _ = sets.replace(number, fact) catch _ { return none }
  sets
}

// The sets that withdrawing and then stating would leave, or none if either would fail. `inline` is
// a workaround (AGENTS.md).
inline fn DisjointSets.after_two_calls(self, number: Int, fact: Fact<K, R>) -> DisjointSets<K, R>? {
  var sets = self
  sets.withdraw(number) catch _ { return none }
  _ = match fact {
    :relation(stated) => sets.relate(stated.from, stated.to, stated.relation)
    :anchor(stated) => sets.anchor(stated.key, stated.value)
  } catch _ {
    return none
  }

  sets
}
