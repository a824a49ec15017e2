// What several files of tests share.

import big { Integer }
import offsets { Anchor, DisjointSets, Fact, Offset, Statement }
import offsets/relation { Relation }

pub fn relation(from: Text, to: Text, amount: Int) -> Fact<Text, Offset> {
  :relation(Statement { from, to, relation: Offset(amount) })
}

pub fn anchor(key: Text, value: Int) -> Fact<Text, Offset> {
  :anchor(Anchor { key, value: Integer.from_int(value) })
}

// Each group's keys, with spaces between them.
pub fn groups_of<R: Relation>(sets: DisjointSets<Text, R>) -> List<Text> {
  sets.groups().map(group => group.join(" "))
}
