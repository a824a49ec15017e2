// Compares some clocks, and then lines up photos with a relation of its own.

import big { Integer }
import offsets { DisjointSets, Offset }
import offsets/relation { Relation }

fn compare_clocks() {
  var clocks = DisjointSets<Text, Offset>()
  clocks.relate("kitchen", "hall", Offset(5))  // The hall clock is 5 seconds ahead.
  clocks.relate("porch", "kitchen", Offset(-2))
  if clocks.explain("porch", "hall") is some(chain) { Console.print("{chain}\n") }

  clocks.anchor("hall", Integer.from_int(100))
  if clocks.explain_value("porch") is some(derivation) { Console.print("{derivation}\n") }

  clocks.anchor("tower", Integer.from_int(90))
  _ = clocks.relate("tower", "kitchen", Offset(4)) catch refusal { Console.print("{refusal}\n") }

  (groups, known) = (clocks.groups(), clocks.group("porch"))
  Console.print("There are {groups.size} groups, and the porch's has {known.join(", ")}.\n")
}

// How to get one photo from another: mirror it or not, and then turn it clockwise.
data Move { is_mirrored: Bool, quarter_turns: Int where 0 <= it < 4 }

// Where on a photo some landmark is, clockwise from the top.
type Side = top | right | bottom | left

Move is Relation {
  Value = Side

  fn identity() -> Move { Move { is_mirrored: false, quarter_turns: 0 } }

  fn then(self, next: Move) -> Move {
    Move {
      is_mirrored: @is_mirrored != next.is_mirrored,
      quarter_turns: next.moved(@quarter_turns),
    }
  }

  fn inverse(self) -> Move {
    if @is_mirrored {
      self
    } else {
      Move { ..self, quarter_turns: (-@quarter_turns).floor_mod(4) }
    }
  }

  fn apply(self, side: Side) -> Side { Side.all[@moved(Int(side))] }
}

// Where a direction ends up. Both are in quarter turns from the top.
fn Move.moved(self, direction: Int) -> Int {
  (@quarter_turns + if @is_mirrored { -direction } else { direction }).floor_mod(4)
}

Move is Shown {
  fn text(self) -> Text {
    "{if @is_mirrored { "mirror and " } else { "" }}turn {@quarter_turns * 90}"
  }
}

fn line_up_photos() {
  var photos = DisjointSets<Text, Move>()
  mirror = Move { is_mirrored: true, quarter_turns: 0 }
  turn = Move { is_mirrored: false, quarter_turns: 1 }
  photos.relate("negative", "print", turn)
  photos.relate("print", "scan", mirror)
  photos.anchor("negative", :top)
  if photos.value("scan") is some(side) {
    Console.print("In the scan, the sky is on the {side}.\n")
  }

  // These are the same two moves, in the wrong order.
  _ = photos.relate("negative", "scan", mirror.then(turn)) catch refusal {
    Console.print("{refusal}")
  }
}

fn main() {
  // The two fail with different kinds of Contradiction, and one function can't pass on both.
  compare_clocks() catch refusal { panic("the clocks should agree, but {refusal}") }
  line_up_photos() catch refusal { panic("the photos should agree, but {refusal}") }
}
