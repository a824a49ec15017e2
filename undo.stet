// Lets `replace` take a withdrawal back, if the new statement is refused.

part of offsets

// What one withdrawal took out of the sets. The relations, keys and values in it were moved and not
// copied, since any of them may be far larger than all that the withdrawal works with.
type Undo<K: Owned, R: Relation> {
  number: Size,
  tree: Tree,
  fact: Fact<K, R>?,
  anchor: NumberedAnchor<K, R>?,
  nodes: List<SavedNode<R>>,
  entries: List<Entry>,
}

// Does what `withdraw` does, and keeps what `put_back` needs.
fn DisjointSets.set_aside(edit self, number: Int) -> Undo<K, R> fails WithdrawalError {
  claim succeeds == (fact_at(old @standing, number) is not none)
  claim if succeeds {
    identical(@standing, (old @standing).with_item_at(number, none))
      and result.can_restore(self, old self)
  }

  claim if fails error {
    identical(self, old self) and is_error_for(old @standing, error, number)
  }

  _unused: ProofOnly<Bool> = proof_only(true)  // A workaround (AGENTS.md).
  tree = @forest.tree(@first_node(number))
  entries = @mentions.entries_with(number, tree.members)
  var fact: Fact<K, R>? = none, anchor: NumberedAnchor<K, R>? = none, nodes = List<SavedNode<R>>()
  nodes.reserve(tree.members.size)
  spec whole = @forest
  @withdraw_from(tree, [number], piece => {
    invariant nodes.size <= tree.members.size
      and every i, saved in nodes { whole.holds_at(tree.members[i], saved) }

    match take piece {
      :statement(taken) => fact = taken
      :anchor(taken) => anchor = taken
      :node(taken) => nodes.push(taken)
    }
  })

  prove every other in 0..@keys.size {
    (old @mentions).by_node[other].has(number) or @mentions.matches_at(old @mentions, other)
  } by {
    prove every named in (old @mentions).by_node[other] {
      names(old @standing, named, @keys.key_at(other))
    }
  }

  prove @mentions.matches_apart_from(old @mentions, number)
  Undo { number, tree, fact, anchor, nodes, entries }
}

// Makes the sets `before` again.
fn DisjointSets.put_back(edit self, take undo: Undo<K, R>, before: ProofOnly<DisjointSets<K, R>>) {
  proved require undo.can_restore(self, before)
  claim @is_identical_but_for_anchor_order(before)

  Undo { number, tree, fact, anchor, nodes, entries } = take undo
  @standing[number] = fact
  prove identical(@standing, before.standing)
  drop_anchors(edit @anchors, tree.members)
  if take anchor is some(kept) { @anchors[tree.root] = kept }
  prove every node: Size { identical(@anchors.get(node), before.anchors.get(node)) }
  prove are_standing(before.keys, before.forest, before.standing, @anchors)
  @mentions.put_back(entries, proof_only(before.mentions), proof_only(number))
  @forest.put_back(tree, nodes, proof_only(before.forest))
}

fn drop_anchors<K: Owned, R: Relation>(
  edit anchors: Map<Size, NumberedAnchor<K, R>>,
  nodes: [Size],
) {
  claim every node: Size {
    if nodes.has(node) {
      not anchors.has(node)
    } else {
      identical(anchors.get(node), (old anchors).get(node))
    }
  }

  for done, dropped in nodes {
    invariant every node: Size {
      if nodes[..done].has(node) {
        not anchors.has(node)
      } else {
        identical(anchors.get(node), (old anchors).get(node))
      }
    }

    _ = anchors.swap_remove(dropped)
  }
}
