import ../rules/levels

test "on a phone or a wide screen, a runner at any corner is in view, with room to jump" {
  course = levels.all[each(0..levels.all.size)]
  (width, height) = each((390, 800), (844, 390), (1920, 1080), (0, 0))
  frame = Frame.of_window(width, height)
  for beam in course.beams() {
    for runner in [spot_of(beam.start), spot_of(beam.end())] {
      center = frame.follow(runner, course.bounds()).center
      expect (runner.x - center.x).abs() <= frame.width / 2.0 - 150.0
      expect (runner.y - center.y).abs() <= frame.height / 2.0 - 150.0
    }
  }
}

test "in any window, the highest jump from any corner stays clear of the heading" {
  course = levels.all[each(0..levels.all.size)]
  (width, height) = each((568, 320), (640, 360), (844, 390), (390, 800), (1920, 1080))
  frame = Frame.of_window(width, height)
  for beam in course.beams() {
    // A jump rises less than 170 pixels, and the runner is 47 tall.
    runner = spot_of(beam.end()).moved(0.0, -170.0)
    top = frame.follow(runner, course.bounds()).center.y - frame.height / 2.0
    expect (runner.y - 47.0 - top) * F64(height) / frame.height >= 150.0
    expect runner.y - top <= frame.height - 150.0
  }
}
