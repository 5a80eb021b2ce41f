import ../rules/levels
import ./pen { spot_of }

test "on a phone or a wide screen, a runner at any corner is in view, with room to jump" {
  course = levels.all[each(0..levels.all.size)]
  (width, height) = each((390, 800), (844, 390), (1920, 1080), (0, 0))
  frame = Frame.of_window(width, height)
  for beam in course.beams() {
    for runner in [spot_of(beam.start), spot_of(beam.end())] {
      center = frame.follow(runner, course.bounds()).center
      expect (runner.x - center.x).abs() <= frame.width / 2.0 - 150.0
      expect (runner.y - center.y).abs() <= frame.height / 2.0 - 150.0
    }
  }
}
