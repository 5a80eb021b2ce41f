import ../rules/layout { plank, plank_block }
import ./parts { at_page }

test "a dragged block is pulled to a corner that it could share, and to no other" {
  (layer, x, y) = each((0, 480, 0), (3, 484, 3))
  built = Layout { ..plank, blocks: [plank_block, Block { x: 900, y: 0, layer }] }
  expect dragged(built, :block(1), none, at_page(950, 50), at_page(534, 53), 8.0)
    == :set_block(1, Block { x, y, layer })
}

test "each handle adds a cube for each cube's length that it's dragged" {
  [wide, high, deep] = handles_of(plank_block, 30.0) else panic("not three")
  for (handle, to, cubes) in [
    (wide, at_page(-170, 60), Block { ..plank_block, wide: 2 }),
    (high, at_page(0, 330), Block { ..plank_block, high: 3 }),
    (deep, at_page(64, 48), Block { ..plank_block, deep: 2 }),
  ] {
    expect dragged(plank, :block(0), handle, at_page(0, 0), to, 8.0) == :set_block(0, cubes)
  }
}
