// Disjoint sets that record how their keys relate, and explain a contradiction with the statements
// behind it.

pub module

import ./relations/offset
import ./relations/parity
import ./relations/permutation

pub type Offset = offset.Offset
pub type Parity = parity.Parity
pub type Permutation = permutation.Permutation
