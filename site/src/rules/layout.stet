// What a player builds: blocks, a start, a door and sparks, and the limits that they keep to.
import ./block { Block, is_as_built }
import ./level { Level }
import ./space { Beam, Point, units_per_pixel }

pub const most_cubes = 60
const most_sparks = 3
const farthest_layer = 20
pub const farthest_pixel = 5000

// Why a change can't be made.
pub table Refusal | reason: Str {
  name_length     | "A name has 1 to 40 characters."
  too_many_cubes  | "A figure has at most 60 cubes."
  too_thin        | "A block is at least 1 cube wide, high and deep."
  too_many_sparks | "A figure has at most 3 sparks."
  layer_too_far   | "Layers go from -20 to 20."
  place_too_far   | "Places go from -5,000 to 5,000 each way."
  off_rail        | "The start has to be on one of a block's rails."
  off_corner      | "The door has to be at one of a block's corners."
}

// A corner of one of the blocks, counted in cubes from its first, so that it moves with the block.
pub data Corner { block: Int, across: Int = 0, up: Int = 0, back: Int = 0 }

// A place on the page, in pixels.
pub data Place { x: Int, y: Int }

pub fn Place.point(self) -> Point { Point.from_pixels(@x, @y) }

// `start` is the left corner of the rail that the runner starts on.
pub data Layout {
  blocks: List<Block> = [],
  start: Corner? = none,
  door: Corner? = none,
  sparks: List<Place> = [],
}

// The two things that stand at a corner. The start needs a rail to the right of it.
pub table Fixture | rails: Int {
  start           | 1
  door            | 0
}

pub fn Layout.corner_of(self, fixture: Fixture) -> Corner? {
  if fixture == :start { @start } else { @door }
}

pub fn Layout.has_room(self, fixture: Fixture, at: Corner) -> Bool {
  @blocks.get(at.block) is some(cubes)
    and 0 <= at.across
    and (if fixture == :start { at.across < cubes.wide } else { at.across <= cubes.wide })
    and 0 <= at.up <= cubes.high
    and 0 <= at.back <= cubes.deep
}

pub fn Layout.point_at(self, at: Corner) -> Point {
  @blocks[at.block].corner(at.across, at.up, at.back)
}

// Every corner where the fixture could stand. One that's shared is listed for each of its blocks.
pub fn Layout.corners_for(self, fixture: Fixture) -> List<Corner> {
  var corners = List<Corner>()
  for index, cubes in @blocks {
    for back in 0..=cubes.deep {
      for up in 0..=cubes.high {
        for across in 0..=cubes.wide - fixture.rails {
          corners.push(Corner { block: index, across, up, back })
        }
      }
    }
  }

  corners
}

pub fn Layout.find_corner(self, fixture: Fixture, point: Point) -> Corner? {
  @corners_for(fixture).first_where(at => @point_at(at) == point)
}

pub fn Layout.beams(self) -> List<Beam> {
  claim every beam in result { is_as_built(beam) }

  @blocks.flat_map(it => it.beams())
}

pub fn Layout.cube_count(self) -> Int { @blocks.sum(it => it.wide * it.high * it.deep) }

// The limits, as README.md gives them. It has its own numbers, so that it can catch a slip in the
// constants above.
pub spec fn Layout.keeps_limits(self) -> Bool {
  (every it in @blocks {
    it.wide >= 1
      and it.high >= 1
      and it.deep >= 1
      and -20 <= it.layer <= 20
      and -5000 <= it.x <= 5000
      and -5000 <= it.y <= 5000
  })
    and @blocks.sum(it => it.wide * it.high * it.deep) <= 60
    and @sparks.size <= 3
    and (every it in @sparks { -5000 <= it.x <= 5000 and -5000 <= it.y <= 5000 })
    and (if @start is some(at) { @has_room(:start, at) })
    and (if @door is some(at) { @has_room(:door, at) })
}

// A link can hold any numbers at all, so each is checked before it's multiplied.
pub fn Layout.broken_limit(self) -> Refusal? {
  claim (result is none) == @keeps_limits()

  for cubes in @blocks {
    if min(cubes.wide, min(cubes.high, cubes.deep)) < 1 { return :too_thin }
    if max(cubes.wide, max(cubes.high, cubes.deep)) > most_cubes { return :too_many_cubes }
    if not (-farthest_layer <= cubes.layer <= farthest_layer) { return :layer_too_far }
    if not is_on_paper(cubes.x, cubes.y) { return :place_too_far }
  }

  if @cube_count() > most_cubes { return :too_many_cubes }
  if @sparks.size > most_sparks { return :too_many_sparks }
  if not @sparks.all(it => is_on_paper(it.x, it.y)) { return :place_too_far }
  if @start is some(at) and not @has_room(:start, at) { return :off_rail }
  if @door is some(at) and not @has_room(:door, at) { return :off_corner }
  none
}

fn is_on_paper(x: Int, y: Int) -> Bool {
  -farthest_pixel <= x <= farthest_pixel and -farthest_pixel <= y <= farthest_pixel
}

// This is none without a start and a door. The blocks and the sparks are sorted, so layouts that
// differ only in the order that they were built give one level, and play alike.
pub fn Layout.level(self, name: Str) -> Level? {
  Level {
    name,
    blocks: @blocks.sorted_by(it => (it.x, it.y, it.layer, it.wide, it.high, it.deep)),
    start: @point_at(try @start),
    door: @point_at(try @door),
    sparks: @sparks.sorted_by(it => (it.x, it.y)).map(it => it.point()),
  }
}

// A level's layout, without its notes or its solution.
pub fn Layout.of(course: Level) -> Layout {
  bare = Layout {
    blocks: course.blocks,
    sparks: course.sparks.map(it => Place { x: it.x / units_per_pixel, y: it.y / units_per_pixel }),
  }

  Layout {
    ..bare,
    start: bare.find_corner(:start, course.start),
    door: bare.find_corner(:door, course.door),
  }
}
