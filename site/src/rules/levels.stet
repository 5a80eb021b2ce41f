// The levels, which the page calls figures. levels.tests has the rules that a new one must keep.
import ./block { Block }
import ./level { Level, Note }
import ./space { Point }

pub const all: List<Level> = [underpass()]

fn spark(x: Int, y: Int) -> Point { Point.from_pixels(x, y) }

fn underpass() -> Level {
  first = Block { x: 0, y: 0, layer: 0, wide: 3 }
  last = Block { x: 660, y: 60, layer: -3, wide: 3 }
  Level {
    name: "The Underpass",
    blocks: [first, last, Block { x: 868, y: -20, layer: 2 }],
    start: first.corner(0, 0, 1),
    exit: last.corner(3, 0, 1),
    sparks: [spark(430, 72), spark(610, 150), spark(1060, 84)],
    notes: [
      Note { x: 250, y: -50, text: "Red is in front of you, and blocks the way." },
      Note { x: 250, y: -78, text: "Flip, and it passes underneath." },
      Note { x: 604, y: 10, text: "Jump!" },
      Note { x: 980, y: -70, text: "A flip turns every cube, even this one." },
    ],
    solution: [
      :right_to(140), :flip, :right_to(520), :jump, :right_to(800), :flip, :right_to(1120), :flip,
      :right_to(1204),
    ],
  }
}
