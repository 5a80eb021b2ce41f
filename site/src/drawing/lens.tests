const drawings: List<Extent> = [
  Extent { width: 390.0, height: 400.0 },
  Extent { width: 1600.0, height: 500.0 },
]

test "what's under a gesture stays under it, even at the end of the zoom" {
  (before, drawing) = (fitted([Point.from_pixels(300, -70)]), drawings[each(0, 1)])
  motion = Motion { x: 120.0, y: 90.0, dx: 30.0, dy: -10.0, scale: each(1.0, 1.7, 0.001, 900.0) }
  after = following(before, drawing, motion)
  (was, now) = (spot_under(before, drawing, 90.0, 100.0), spot_under(after, drawing, 120.0, 90.0))
  expect now.x.is_near(was.x, 0.001) and now.y.is_near(was.y, 0.001)
  expect least_width <= after.extent.width <= most_width
}

test "the largest figure fits, without going past the end of the zoom" {
  shot = fitted([Point.from_pixels(-5000, -5000), Point.from_pixels(14_664, 14_648)])
  expect shot.extent.height >= 19_648.0 and shot.extent.width <= most_width
}

test "the view moves only for a part that's out of sight" {
  shot = fitted([])
  expect keeping_in_sight(shot, [Point.from_pixels(390, 0), Point.from_pixels(900, 0)]) == shot
  expect keeping_in_sight(shot, [Point.from_pixels(900, 0)]).center.x == 590.0
}
