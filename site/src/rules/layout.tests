import ./levels

pub const plank_block = Block { x: 0, y: 0, layer: 0, wide: 3 }

pub const plank = Layout {
  blocks: [plank_block],
  start: Corner { block: 0 },
  door: Corner { block: 0, across: 3 },
}

fn limit_broken_by(cubes: Block) -> Refusal? { Layout { blocks: [cubes] }.broken_limit() }

test "Plank starts on its front bottom left rail, and has its door at (480, 0)" {
  course = plank.level("Plank") else panic("no level")
  expect (course.start, course.door) == (Point.from_pixels(0, 0), Point.from_pixels(480, 0))
}

test "each limit can be reached, and not passed" {
  way = each(-1, 1)
  expect limit_broken_by(Block { x: 5000 * way, y: 5000 * way, layer: 20 * way }) is none
  expect limit_broken_by(Block { x: 5001 * way, y: 0, layer: 0 }) == :place_too_far
  expect limit_broken_by(Block { x: 0, y: 5001 * way, layer: 0 }) == :place_too_far
  expect limit_broken_by(Block { x: 0, y: 0, layer: 21 * way }) == :layer_too_far
  expect limit_broken_by(Block { ..plank_block, wide: 10, high: 3, deep: 2 }) is none
  expect limit_broken_by(Block { ..plank_block, wide: 61 }) == :too_many_cubes
  expect limit_broken_by(Block { ..plank_block, deep: 0 }) == :too_thin
  expect Layout { blocks: List.filled(21, plank_block) }.broken_limit() == :too_many_cubes

  spark = Place { x: 5000 * way, y: 5000 * way }
  expect Layout { sparks: List.filled(3, spark) }.broken_limit() is none
  expect Layout { sparks: List.filled(4, spark) }.broken_limit() == :too_many_sparks
  expect Layout { sparks: [Place { x: 0, y: 5001 * way }] }.broken_limit() == :place_too_far
}

test "a block's last corner has room for the door, but no rail for the start" {
  expect plank.broken_limit() is none
  expect Layout { ..plank, start: plank.door }.broken_limit() == :off_rail
  expect Layout { ..plank, door: Corner { block: 1 } }.broken_limit() == :off_corner
  expect (plank.corners_for(:start).size, plank.corners_for(:door).size) == (12, 16)
}

test "no numbers are too large to check" (anything: Layout) {
  _ = anything.broken_limit()
  huge = Int.max_value()
  expect limit_broken_by(Block { ..plank_block, wide: huge, high: huge }) == :too_many_cubes
}

test "the layout of each of the eight keeps the limits, and all but its hints" {
  course = levels.all[each(0..levels.all.size)]
  copied = Layout.of(course).level(course.name) else panic("no level")
  expect Layout.of(course).broken_limit() is none
  expect (copied.start, copied.door) == (course.start, course.door)
  expect Set.of(copied.blocks) == Set.of(course.blocks)
  expect Set.of(copied.sparks) == Set.of(course.sparks)
  expect copied.notes == [] and copied.solution == []
}

test "the order of building makes no difference to the level" {
  cube = Block { x: 480, y: 0, layer: 0 }
  sparks: List<Place> = [Place { x: 1, y: 2 }, Place { x: 3, y: 4 }]
  one = Layout { ..plank, blocks: [plank_block, cube], sparks }
  other = Layout {
    blocks: [cube, plank_block],
    start: Corner { block: 1 },
    door: Corner { block: 0 },
    sparks: sparks.reversed(),
  }

  expect one.level("") == other.level("")
}
