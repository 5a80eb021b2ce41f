import ./space { units_per_pixel }

const floor = Beam { start: Point.from_pixels(0, 0), axis: :rail }
const near_post = Beam { start: Point.from_pixels(100, 10, depth: -160), axis: :post }
const right = Steering { x: 1 }

fn sprinter(step: Int) -> Runner {
  Runner { stance: :on_beam(Footing { beam: floor, step, speed: 60 }) }
}

// Returns how many times the runner jumped.
fn Runner.hold(edit self, ticks: Int, beams: [Beam], steering: Steering) -> Int {
  var jumps = 0
  for _ in 0..ticks {
    if @tick(beams, steering) { jumps += 1 }
  }

  jumps
}

fn after_jump(ticks: Int, beams: [Beam]) -> Runner {
  var runner = sprinter(0)
  runner.ask_to_jump()
  expect runner.hold(ticks, beams, right) == 1
  runner
}

test "a jump rises 84 pixels" {
  expect after_jump(41, [floor]).point().y / units_per_pixel == 84
}

test "a jump goes up through a rail and lands on it, however far back it is" {
  shelf = Beam { start: Point.from_pixels(20, 48, depth: 800), axis: :rail }
  landed = after_jump(70, [floor, shelf])
  expect landed.stance is :on_beam(footing) and footing.beam == shelf
}

test "a jump comes down past a ramp, to the rail under it" {
  rail = Beam { start: Point.from_pixels(170, 0), axis: :rail }
  landed = after_jump(85, [rail, Beam { ..rail, axis: :ramp, tilt: 10 }])
  expect landed.stance is :on_beam(footing) and footing.beam == rail
}

test "of two rails that are drawn in one place, the nearer one catches the runner" {
  far = Beam { start: Point.from_pixels(160, 0, depth: 160), axis: :rail }
  expect after_jump(90, [far, far.flipped()]).point().depth == -160 * units_per_pixel
}

test "a post in front is a wall in the air, and one that's behind or level isn't" {
  stopped = after_jump(60, [floor, near_post])
  expect stopped.is_blocked() and stopped.point().x == 88 * units_per_pixel
  level_post = Beam { start: Point.from_pixels(100, 10), axis: :post }
  for post in [near_post.flipped(), level_post] {
    expect after_jump(60, [floor, post]).point().x == 150 * units_per_pixel
  }
}

test "a flip in the air opens the wall, and the runner carries on at full speed" {
  var runner = after_jump(50, [floor, near_post]).flipped()
  _ = runner.hold(10, [floor.flipped(), near_post.flipped()], right)
  expect runner.point().x == 113 * units_per_pixel
}

test "there's no second jump in the air" {
  var runner = after_jump(2, [floor])
  runner.ask_to_jump()
  expect runner.hold(100, [floor], Steering {}) == 0
}

test "a jump that's pressed just before landing still counts" {
  next = Beam { start: Point.from_pixels(160, 0), axis: :rail }
  var runner = after_jump(76, [floor, next])
  expect runner.stance is :in_air(_)
  runner.ask_to_jump()
  expect runner.hold(12, [floor, next], right) == 1
}

test "a jump counts just after an edge, but not long after" {
  for (ticks, jumps) in [(8, 1), (20, 0)] {
    var runner = sprinter(3830)
    _ = runner.hold(ticks, [floor], right)
    runner.ask_to_jump()
    expect runner.hold(1, [floor], right) == jumps
  }
}

test "a jump goes just as high from anywhere in a rush, and higher than a launch alone" {
  ramp = Beam { start: Point.from_pixels(0, 0), axis: :ramp, tilt: -10 }
  var heights = List<Int>()
  for jump_tick in [1, 8, 15, -1] {
    var runner = Runner { stance: :on_beam(Footing { beam: ramp, step: 0, speed: 60 }) }, top = 0
    for tick in 0..100 {
      if tick == jump_tick { runner.ask_to_jump() }
      _ = runner.tick([ramp], right)
      top = max(top, runner.point().y / units_per_pixel)
    }

    heights.push(top - 48)
  }

  expect heights == [148, 148, 148, 78]
}

test "a rail in front stops a launch from a ramp, and the runner drops at the same sideways speed" {
  ramp = Beam { start: Point.from_pixels(0, 0), axis: :ramp, tilt: -10 }
  roof = Beam { start: Point.from_pixels(40, 90, depth: -320), axis: :rail }
  var runner = Runner { stance: :on_beam(Footing { beam: ramp, step: 0, speed: 60 }) }, top = 0
  for _ in 0..60 {
    _ = runner.tick([ramp, roof], right)
    top = max(top, runner.point().y)
  }

  expect top == 78 * units_per_pixel
  expect runner.stance is :in_air(flight) and flight.x_speed == 640 and flight.y_speed < 0
}
