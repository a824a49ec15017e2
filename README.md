# offsets
Disjoint sets that record how their keys relate, and explain a contradiction with the statements behind it.
