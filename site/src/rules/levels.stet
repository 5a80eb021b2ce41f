// The eight levels that come with the game. levels.tests has the rules that a new one must keep.
import ./block { Block }
import ./level { Level, Note }
import ./space { Point }

pub const all: List<Level> = [
  underpass(), downhill(), thin_air(), tower(), slalom(), chain(), high_jump(), near_corner(),
]

fn spark(x: Int, y: Int) -> Point { Point.from_pixels(x, y) }

fn underpass() -> Level {
  first = Block { x: 0, y: 0, layer: 0, wide: 3 }
  last = Block { x: 660, y: 60, layer: -3, wide: 3 }
  Level {
    name: "The Underpass",
    blocks: [first, last, Block { x: 868, y: -20, layer: 2 }],
    start: first.corner(0, 0, 1),
    door: last.corner(3, 0, 1),
    sparks: [spark(430, 72), spark(610, 150), spark(1060, 84)],
    notes: [
      Note { x: 250, y: -50, text: "Red is in front of you, and blocks the way." },
      Note { x: 250, y: -78, text: "Flip, and it passes underneath." },
      Note { x: 604, y: 10, text: "Jump!" },
      Note { x: 980, y: -70, text: "Every cube flips at once." },
    ],
    solution: [
      :right_to(140), :flip, :right_to(520), :jump, :right_to(800), :flip, :right_to(1120), :flip,
      :right_to(1204),
    ],
  }
}

fn downhill() -> Level {
  first = Block { x: 0, y: 0, layer: 4, wide: 2 }
  last = Block { x: 2080, y: 150, layer: -6, wide: 3 }
  Level {
    name: "Down Is Toward You",
    blocks: [
      first,
      Block { x: 800, y: 20, layer: 1 },
      Block { x: 1400, y: 70, layer: -3, deep: 2 },
      last,
    ],
    start: first.corner(0, 0, 0),
    door: last.corner(3, 0, 1),
    sparks: [spark(600, 146), spark(1240, 166), spark(1980, 336)],
    notes: [
      Note { x: 230, y: -50, text: "A ramp's near end is its low end. Arrows point downhill." },
      Note { x: 230, y: -78, text: "Flip, keep running, and rush up the page." },
      Note { x: 1560, y: 20, text: "Jump during a rush to fly higher." },
    ],
    solution: [:right_to(250), :flip, :right_to(1650), :jump, :right_to(2624)],
  }
}

fn thin_air() -> Level {
  first = Block { x: 0, y: 0, layer: -4, wide: 2 }
  last = Block { x: 2700, y: 60, layer: 2 }
  Level {
    name: "Thin Air",
    blocks: [
      first,
      Block { x: 800, y: 20, layer: 0, wide: 3 },
      Block { x: 1750, y: 40, layer: 5, wide: 3 },
      Block { x: 2400, y: 70, layer: 8 },
      last,
    ],
    start: first.corner(0, 0, 0),
    door: last.corner(1, 0, 1),
    sparks: [spark(720, 124), spark(1560, 166), spark(2512, 184)],
    notes: [
      Note { x: 590, y: -30, text: "In the air, a red post is a wall." },
      Note { x: 590, y: -58, text: "Flip to launch, and again before you hit it." },
    ],
    solution: [
      :right_to(250), :flip, :right_to(600), :flip, :right_to(1200), :flip, :right_to(1560), :flip,
      :right_to(2150), :flip, :right_to(2350), :flip, :right_to(2650), :flip, :right_to(2924),
    ],
  }
}

fn tower() -> Level {
  first = Block { x: -120, y: 0, layer: 6, wide: 2 }
  last = Block { x: 1180, y: 440, layer: 0, wide: 2 }
  Level {
    name: "The Tower",
    blocks: [
      first,
      Block { x: 380, y: 40, layer: 3, wide: 2, high: 3 },
      Block { x: 572, y: 120, layer: 7 },
      Block { x: 668, y: 440, layer: -1 },
      last,
    ],
    start: first.corner(0, 0, 1),
    door: last.corner(2, 0, 1),
    sparks: [spark(700, 230), spark(700, 470), spark(980, 666)],
    notes: [Note { x: 570, y: -10, text: "Near a corner, hold up to climb its post." }],
    solution: [
      :flip, :right_to(230), :jump, :right_to(540), :flip, :right_to(680), :up_to(420), :flip,
      :up_to(520), :right_to(1564),
    ],
  }
}

fn slalom() -> Level {
  first = Block { x: 0, y: 0, layer: 0, wide: 12 }
  last = Block { x: 2400, y: 20, layer: 3 }
  gates = [(192, -3), (672, 3), (1152, -5), (1472, 5)].map(((x, layer)) => Block {
    x,
    y: -80,
    layer,
    high: 2,
  })

  Level {
    name: "Slalom",
    blocks: gates + [first, last],
    start: first.corner(0, 0, 0),
    door: last.corner(1, 0, 1),
    sparks: [spark(590, 24), spark(1070, 24), spark(2200, 146)],
    notes: [
      Note { x: 550, y: -130, text: "Flip in the gaps, and you need never break your stride." },
    ],
    solution: [
      :right_to(130), :flip, :right_to(560), :flip, :right_to(1040), :flip, :right_to(1420), :flip,
      :right_to(1800), :flip, :right_to(2200), :flip, :right_to(2540), :flip, :right_to(2624),
    ],
  }
}

fn chain() -> Level {
  places = [(160, 0), (80, 3), (0, -2), (80, -5), (160, 1), (240, -3), (320, 4)]
  links = List.filled_by(places.size, i => Block { x: 192 * i, y: places[i].0, layer: places[i].1 })
  Level {
    name: "The Broken Chain",
    blocks: links,
    start: links[0].corner(0, 0, 1),
    door: links[6].corner(1, 0, 1),
    sparks: [spark(496, 104), spark(880, 232), spark(1264, 396)],
    notes: [Note { x: 500, y: -50, text: "No two of these links touch." }],
    solution: [
      :flip, :right_to(170), :flip, :right_to(330), :flip, :right_to(560), :jump, :right_to(770),
      :flip, :jump, :right_to(900), :flip, :right_to(950), :jump, :right_to(1130), :flip, :jump,
      :right_to(1290), :flip, :right_to(1376),
    ],
  }
}

fn high_jump() -> Level {
  first = Block { x: 0, y: 0, layer: 2, wide: 2 }
  last = Block { x: 2600, y: 200, layer: -1, wide: 2 }
  Level {
    name: "Falling Upstairs",
    blocks: [
      first,
      Block { x: 644, y: 160, layer: -2, wide: 3 },
      Block { x: 1448, y: 320, layer: 3, wide: 3 },
      Block { x: 2150, y: 420, layer: 7 },
      last,
    ],
    start: first.corner(0, 0, 0),
    door: last.corner(2, 0, 1),
    sparks: [spark(560, 192), spark(1370, 354), spark(2262, 536)],
    notes: [Note { x: 230, y: -50, text: "A rush alone won't reach. Jump during it." }],
    solution: [
      :right_to(250), :flip, :right_to(350), :jump, :right_to(1150), :jump, :right_to(1350), :flip,
      :right_to(1850), :flip, :right_to(1960), :jump, :right_to(2060), :flip, :right_to(2460),
      :flip, :right_to(2984),
    ],
  }
}

fn near_corner() -> Level {
  first = Block { x: 0, y: 0, layer: -4, wide: 2 }
  last = Block { x: -200, y: 340, layer: 9, wide: 2 }
  Level {
    name: "The Near Corner",
    blocks: [
      first,
      Block { x: 800, y: 20, layer: 1, wide: 2 },
      Block { x: 1590, y: 40, layer: -3, wide: 2, high: 3 },
      Block { x: 1782, y: 120, layer: 2 },
      Block { x: 1130, y: 470, layer: -6, wide: 2 },
      Block { x: 400, y: 420, layer: 4, wide: 2 },
      last,
    ],
    start: first.corner(0, 0, 0),
    door: last.corner(0, 0, 1),
    sparks: [spark(1400, 166), spark(1910, 470), spark(910, 574)],
    notes: [Note { x: 200, y: -50, text: "The exit looks so near." }],
    solution: [
      :right_to(250), :flip, :right_to(600), :flip, :right_to(1050), :flip, :right_to(1750), :flip,
      :right_to(1890), :up_to(520), :left_to(1620), :flip, :jump, :left_to(1230), :flip,
      :left_to(1160), :jump, :left_to(660), :flip, :left_to(500), :flip, :left_to(430), :jump,
      :left_to(200), :left_to(-136),
    ],
  }
}
