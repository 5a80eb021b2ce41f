import ./block { Block }
import ./footing { Footing }
import ./runner { Runner }
import ./steering { Steering }

const cube = Block { x: 0, y: 0, layer: 2 }

test "every edge is 7 meters long in space, though a ramp is drawn at half that" {
  var route = Trail(cube.corner(0, 0, 0))
  for corner in [cube.corner(1, 0, 0), cube.corner(1, 1, 0), cube.corner(1, 1, 1)] {
    route.pass(corner)
  }

  expect route.meters_on_paper().is_near(17.5, 0.001)
  expect route.meters_in_space().is_near(21.0, 0.001)
}

test "a leap through depth has no length on paper" {
  var route = Trail(Point.from_pixels(0, 0))
  route.leap(0, Point.from_pixels(0, 0, depth: 320))
  expect route.meters_on_paper() == 0.0

  // The line of sight is slanted, and so is longer than the two cubes' depth by a factor of √1.25.
  expect route.meters_in_space().is_near(15.652, 0.001)
}

const ramp = Beam { start: cube.corner(1, 0, 0), axis: :ramp, tilt: 10 }

// Holds right for half a second from partway up the ramp, and returns where the route levels out.
fn leveling_point(step: Int, jump_tick: Int?) -> Point? {
  var climber = Runner { stance: :on_beam(Footing { beam: ramp, step, speed: 18 }) }
  var route = Trail(climber.point())
  for tick in 0..60 {
    if tick == jump_tick { climber.ask_to_jump() }
    before = climber.stance
    _ = climber.tick([ramp], Steering { x: 1 })
    route.follow(before, climber.stance, proof_only([ramp]))
  }

  route.marks.first_where(mark => mark.at.depth == climber.point().depth)?.at
}

test "the route levels out just where the runner left a ramp, by its end or by a jump" {
  expect leveling_point(1700, none) == ramp.end()
  expect leveling_point(700, 5) == ramp.at(700 + 5 * 18)
}

test "a door beside a ramp takes the route off the ramp, and then through depth" {
  door = Point { ..ramp.end(), depth: 0 }
  var route = Trail(ramp.start)
  route.finish(:on_beam(Footing { beam: ramp, step: 1200 }), door, proof_only([ramp]))
  expect route.stretches()
    == [[ramp.start, ramp.at(1200), Point { ..door, depth: ramp.at(1200).depth }], [door]]
}

test "a route that doesn't fit loses its straight runs first, and keeps its turns" {
  var route = Trail(Point.from_pixels(0, 0))
  for x in [20, 40, 60, 40, 20] { route.pass(Point.from_pixels(x, 0)) }
  for y in [20, 40, 60] { route.pass(Point.from_pixels(20, y)) }
  expect route.abridged(9, []) == route
  expect route.abridged(8, []).stretches()
    == [[(0, 0), (60, 0), (20, 0), (20, 60)].map(((x, y)) => Point.from_pixels(x, y))]
}

test "an hour of going up and down one ramp fits" {
  var route = Trail(ramp.start)
  for i in 0..50_000 { route.pass(ramp.at(240 * (8 - (i % 16 - 8).abs()))) }
  expect route.marks.size == 50_000 and route.abridged(3000, [ramp]).marks.size <= 3000
}

test "with no room at all, a route keeps the corner between two ramps that are in line" {
  next = Beam { ..ramp, start: ramp.end() }
  var route = Trail(ramp.start)
  for point in [ramp.at(960), ramp.end(), next.at(960), next.end()] { route.pass(point) }
  expect route.abridged(1, [ramp, next]).stretches() == [[ramp.start, ramp.end(), next.end()]]
}
