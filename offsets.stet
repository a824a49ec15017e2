// Disjoint sets that record how their keys relate, and explain a contradiction with the statements
// behind it.

pub module

import ./relations/offset
import ./relations/parity

pub type Offset = offset.Offset
pub type Parity = parity.Parity
