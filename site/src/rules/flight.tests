fn rail_at(y: Int, depth: Int) -> Beam {
  Beam { start: Point.from_pixels(0, y, depth: depth), axis: :rail }
}

// One tick at full speed goes from y = 5 pixels to a little below -3.
fn rail_that_catches(rails: [Beam]) -> Beam? {
  var flight = Flight { at: Point.from_pixels(80, 5), x_speed: 0, y_speed: -fastest_fall }
  flight.fly(rails, Steering {})?.beam
}

test "of two rails that one tick comes down to, the upper one catches the runner, however far it is" {
  (far, near) = (rail_at(4, 160), rail_at(0, -160))
  expect rail_that_catches([far, near]) == far
  expect rail_that_catches([near, far]) == far
  expect rail_that_catches([near, far, far.flipped()]) == far.flipped()
}

test "a rail catches feet that are level with it, but not those below it or still above it" {
  expect rail_that_catches([rail_at(5, 0)]) == rail_at(5, 0)
  expect rail_that_catches([rail_at(6, 0), rail_at(-4, 0)]) is none
}

test "a runner who comes down a hair's breadth from a post in front stays on their side of it" {
  post = Beam { start: Point.from_pixels(80, -80, depth: -160), axis: :post }
  beams = [rail_at(0, 0), post]
  offset = each(-3, 3)
  push = Steering { x: -offset.sign() }
  var flight = Flight {
    at: Point { x: post.start.x + offset, y: 0, depth: 0 },
    x_speed: 0,
    y_speed: 0,
  }

  var footing = flight.fly(beams, push) else panic("the runner should land")
  for _ in 0..10 { _ = footing.run(beams, push) }
  expect footing.is_blocked and (footing.point().x - post.start.x).sign() == offset.sign()
}

// One tick of a rise that would go 4 pixels up and 2.5 to the right, if nothing stopped it.
fn after_rising(from: Point, beams: [Beam]) -> Flight {
  var flight = Flight { at: from, x_speed: 300, y_speed: 492 }
  expect flight.fly(beams, Steering { x: 1 }) is none
  flight
}

test "a ceiling ends a rise and leaves the sideways speed, and never pushes the feet down" {
  for (from, to) in [(34, 36), (36, 36), (47, 47)] {
    expect after_rising(Point.from_pixels(0, from), [rail_at(49, -320), rail_at(48, -160)])
      == Flight { at: Point { ..Point.from_pixels(0, to), x: 300 }, x_speed: 300, y_speed: 0 }
  }
}

test "a rail's ends are part of the ceiling" {
  end = 160 * units_per_pixel
  for (x, y_speed) in [(-1, 480), (0, 0), (end, 0), (end + 1, 480)] {
    expect after_rising(Point { x: x - 300, y: 0, depth: 0 }, [rail_at(2, -160)]).y_speed == y_speed
  }
}

test "a rail that's behind, at the runner's depth or no higher is no ceiling, and nor is a ramp" {
  ramp = Beam { start: Point.from_pixels(80, 2, depth: -320), axis: :ramp, tilt: 10 }
  beam = each(rail_at(2, 160), rail_at(2, 0), rail_at(0, -160), rail_at(-2, -160), ramp)
  expect after_rising(Point.from_pixels(80, 0), [beam]).at.y == 4 * units_per_pixel
}
