import ./block { Block }

const pair = Block { x: 0, y: 0, layer: 0, wide: 2 }
const beams = pair.beams()
const flipped_beams = beams.map(beam => beam.flipped())
const front_rail = Beam { start: pair.corner(0, 0, 0), axis: :rail }
const back_rail = Beam { start: pair.corner(0, 0, 1), axis: :rail }
const ramp = Beam { start: pair.corner(0, 0, 0), axis: :ramp, tilt: 10 }
const right = Steering { x: 1 }

fn after(ticks: Int, start: Footing, steering: Steering, on: [Beam] = beams) -> Footing {
  var footing = start
  for _ in 0..ticks { expect footing.run(on, steering) }
  footing
}

test "the runner holds 300 pixels a second, through a corner too" {
  footing = after(120, Footing { beam: front_rail, step: 0, speed: 60 }, right)
  expect footing.point() == Point.from_pixels(300, 0)
}

test "a runner who's let go on a ramp slides down the page, and after a flip, up it" {
  middle = Footing { beam: ramp, step: 960 }
  expect after(10, middle, Steering {}).step == 905
  expect after(10, middle.flipped(), Steering {}, on: flipped_beams).step == 1015
}

test "a ramp is a trudge in one reading and a rush in the other" {
  foot = Footing { beam: ramp, step: 1, speed: 60 }
  expect after(14, foot, right).speed == 18
  expect after(14, foot.flipped(), right, on: flipped_beams).speed == 160
}

test "a post in front holds the runner until a flip" {
  held = after(120, Footing { beam: back_rail, step: 0 }, right)
  expect held.is_blocked and held.point() == Point.from_pixels(148, 48, depth: 160)
  freed = after(10, held.flipped(), right, on: flipped_beams)
  expect not freed.is_blocked and freed.point() == Point.from_pixels(173, 48, depth: -160)
}

test "up climbs the post at a corner that's near, and stops at the top" {
  up = Steering { y: 1 }
  expect after(200, Footing { beam: front_rail, step: 3000 }, up).point() == pair.corner(1, 1, 0)
  expect after(200, Footing { beam: front_rail, step: 900 }, up).point() == pair.corner(0, 1, 0)
  expect after(200, Footing { beam: front_rail, step: 2000 }, up).step == 2000
}

test "a rail in front stops a climb" {
  footing = after(200, Footing { beam: back_rail, step: 0 }, Steering { y: 1 })
  expect footing.is_blocked and footing.point() == Point.from_pixels(64, 148, depth: 160)
}

test "up and right together take the ramp at a fork" {
  footing = after(30, Footing { beam: front_rail, step: 3500 }, Steering { x: 1, y: 1 })
  expect footing.beam.axis == :ramp and footing.beam.start == pair.corner(1, 0, 0)
}

test "a runner who has stopped at the foot of a ramp can set off along the rail" {
  expect after(5, Footing { beam: ramp, step: 0 }, right).beam == front_rail
}

test "a runner who coasts stops at the edge, and one who pushes goes over" {
  var footing = Footing { beam: front_rail, step: 20, speed: -60 }
  expect after(30, footing, Steering {}) == Footing { beam: front_rail, step: 0 }
  expect not footing.run(beams, Steering { x: -1 })
}

test "a rush doesn't carry the runner through a post that's just past a corner" {
  post = Beam { start: Point.from_pixels(161, -80, depth: -160), axis: :post }
  footing =
    after(5, Footing { beam: front_rail, step: 3830, speed: 160 }, right, on: beams + [post])
  expect footing.is_blocked and footing.point() == pair.corner(1, 0, 0)
}
