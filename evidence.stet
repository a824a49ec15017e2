// What a user states, and what the sets give back to justify an answer or a refusal.

import ./relation { Relation }

// Says that `relation` takes the value of `from` to the value of `to`.
pub data Statement<K: Owned, R: Relation> { from: K, to: K, relation: R }

// Why a statement was refused.
pub type Contradiction<K: Owned, R: Relation> =
  // The keys already relate in another way.
  | relation_differs(stated: Statement<K, R>, known: R)
