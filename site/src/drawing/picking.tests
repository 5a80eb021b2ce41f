import ../rules/layout { plank, plank_block }

fn at_page(x: Int, y: Int) -> Spot { spot_of(Point.from_pixels(x, y)) }

const crowded = Layout {
  ..plank,
  blocks: [plank_block, Block { x: 80, y: 0, layer: -2 }],
  sparks: [Place { x: 120, y: 100 }],
}

test "small things are picked first, then a block by its beam, and then the nearer block" {
  expect parts_under(crowded, :from_above, at_page(120, 100), 5.0)
    == [:spark(0), :block(1), :block(0)]
  expect parts_under(crowded, :from_below, at_page(120, 100), 5.0)
    == [:spark(0), :block(0), :block(1)]
  expect parts_under(crowded, :from_above, at_page(161, 100), 5.0) == [:block(0), :block(1)]
  expect parts_under(crowded, :from_above, at_page(480, 30), 5.0) == [:fixture(:door), :block(0)]
}

test "the paper beside a block's slanting edges isn't the block" {
  for (x, y) in [(5, 200), (540, 5), (-6, 80), (200, 214)] {
    expect parts_under(plank, :from_above, at_page(x, y), 5.0) == []
  }

  expect parts_under(plank, :from_above, at_page(540, 200), 5.0) == [:block(0)]
}

test "corners that overlap are offered by depth, and one that's shared is offered once" {
  built = Layout {
    ..plank,
    blocks: [Block { x: 480, y: 0, layer: 0 }, plank_block, Block { x: 480, y: 0, layer: -4 }],
    door: Corner { block: 1 },
  }

  expect corners_nearest(built, :door, at_page(470, 9))
    == [Corner { block: 2 }, Corner { block: 1, across: 3 }]
}

test "a dragged block is pulled to a corner that it could share, and to no other" {
  (layer, x, y) = each((0, 480, 0), (3, 484, 3))
  built = Layout { ..plank, blocks: [plank_block, Block { x: 900, y: 0, layer }] }
  expect dragged(built, :block(1), none, at_page(950, 50), at_page(534, 53), 8.0)
    == :set_block(1, Block { x, y, layer })
}

test "each handle adds a cube for each cube's length that it's dragged" {
  [wide, high, deep] = handles_of(plank_block, 30.0) else panic("not three")
  for (handle, to, cubes) in [
    (wide, at_page(-170, 60), Block { ..plank_block, wide: 2 }),
    (high, at_page(0, 330), Block { ..plank_block, high: 3 }),
    (deep, at_page(64, 48), Block { ..plank_block, deep: 2 }),
  ] {
    expect dragged(plank, :block(0), handle, at_page(0, 0), to, 8.0) == :set_block(0, cubes)
  }
}
