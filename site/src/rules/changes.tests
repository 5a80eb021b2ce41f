import ./layout { plank, plank_block }
import ./space { Point }

const end_cube = Block { x: 480, y: 0, layer: 0 }

fn place_of(built: Layout, fixture: Fixture) -> Point? {
  built.point_at(try built.corner_of(fixture))
}

test "the start and the door move with their block" {
  moved = changed(plank, :set_block(0, Block { ..plank_block, x: 1, y: -7, layer: 2 }))
  expect place_of(moved, :start) == Point.from_pixels(1, -7, depth: 320)
  expect place_of(moved, :door) == Point.from_pixels(481, -7, depth: 320)
}

test "a resize leaves them where they are, and takes away one whose rail or corner goes" {
  far_start = changed(plank, :put(:start, Corner { block: 0, across: 2 }))
  longer = changed(far_start, :set_block(0, Block { ..plank_block, wide: 4 }))
  expect (longer.start, longer.door) == (far_start.start, far_start.door)

  shorter = Block { ..plank_block, wide: 2 }
  expect changed(plank, :set_block(0, shorter)) == Layout { blocks: [shorter], start: plank.start }
  expect changed(far_start, :set_block(0, shorter)) == Layout { blocks: [shorter] }
  expect changed(plank, :remove(:block(0))) == Layout {}
}

test "a door whose corner is shared stays when its own block loses that corner" {
  both = changed(plank, :add_block(end_cube))
  change = each(Change.remove(:block(0)), Change.set_block(0, Block { ..plank_block, wide: 2 }))
  expect place_of(changed(both, change), :door) == Point.from_pixels(480, 0)
}

test "changing another block leaves the start and the door alone" {
  both = Layout {
    blocks: [end_cube, plank_block],
    start: Corner { block: 1 },
    door: Corner { block: 1, across: 3 },
  }

  expect changed(both, :remove(:block(0))) == plank
  moved = changed(both, :set_block(0, Block { ..end_cube, y: 900 }))
  expect place_of(moved, :door) == Point.from_pixels(480, 0)
}

test "a change beyond a limit is refused, with the reason" {
  full = Layout {
    blocks: [Block { ..plank_block, wide: 10, high: 3, deep: 2 }],
    sparks: List.filled(3, Place { x: 0, y: 0 }),
  }

  expect changed(full, :add_block(end_cube)) fails Refusal.too_many_cubes
  expect changed(full, :add_spark(Place { x: 9, y: 9 })) fails Refusal.too_many_sparks
  expect changed(full, :set_spark(2, Place { x: 5001, y: 0 })) fails Refusal.place_too_far
  expect changed(plank, :set_block(0, Block { ..plank_block, layer: 21 })) fails :layer_too_far
  expect changed(plank, :set_block(0, Block { ..plank_block, x: 5001 })) fails :place_too_far
  expect changed(plank, :put(:start, Corner { block: 0, across: 3 })) fails :off_rail

  vast = Block { ..plank_block, wide: 1, high: 1_000_000_000 }
  expect changed(plank, :set_block(0, vast)) fails :too_many_cubes
}

test "the parts are the blocks, then the start and the door, and then the sparks" {
  built = changed(changed(plank, :add_spark(Place { x: 9, y: 9 })), :remove(:fixture(:start)))
  expect parts_of(built) == [:block(0), :fixture(:door), :spark(0)]
  expect changed(built, :remove(:spark(0))).sparks == []
}
