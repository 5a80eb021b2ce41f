import ./block { Block }

const cube = Block { x: 0, y: 0, layer: 0 }
const beams = cube.beams()
const flipped_beams = beams.map(beam => beam.flipped())

// The front right post crosses this rail 96 pixels along it, which is at step 2,304.
const back_rail = Beam { start: cube.corner(0, 0, 1), axis: :rail }

test "a drawing of a cube has two crossings, and the beam behind is blocked at each" {
  barred = beams.filter(own => beams.any(other => barred_step(own, other) is not none))
  expect barred == [back_rail, Beam { start: cube.corner(0, 0, 1), axis: :post }]
}

test "a post in front stops the runner from either side" {
  expect travel(beams, back_rail, 0, 3840) == 2016
  expect travel(beams, back_rail, 3840, 0) == 2592
}

test "after a flip the same post passes underneath" {
  expect travel(flipped_beams, back_rail.flipped(), 0, 3840) == 3840
  expect travel(flipped_beams, back_rail.flipped(), 3840, 0) == 0
}

test "a runner who flips beside a crossing isn't pushed back, and can walk away" {
  expect travel(beams, back_rail, 2300, 2400) == 2300
  expect travel(beams, back_rail, 2300, 2200) == 2200
}

test "a runner who flips exactly on a crossing can leave either way" {
  expect travel(beams, back_rail, 2304, 2400) == 2400
  expect travel(beams, back_rail, 2304, 2200) == 2200
}

test "a ramp's crossings are found at every whole pixel" {
  ramp = Beam { start: Point.from_pixels(0, 0), axis: :ramp, tilt: 10 }
  for y in 0..=48 {
    rail = Beam { start: Point.from_pixels(-7, y, depth: -160), axis: :rail }
    expect barred_step(ramp, rail) == y * 40
  }

  for x in 0..=64 {
    post = Beam { start: Point.from_pixels(x, -7, depth: -160), axis: :post }
    expect barred_step(ramp, post) == x * 30
  }
}
