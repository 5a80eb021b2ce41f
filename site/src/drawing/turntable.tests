import math { pi }
import ../rules/levels
import ./pen { spot_of }

test "before it turns, the solid looks exactly like the drawing, in either reading" {
  course = levels.all[each(0..levels.all.size)]
  solid = Turntable(course, each(Reading.from_above, Reading.from_below))
  for beam in course.beams() {
    (shown, drawn) = (solid.project(beam.end(), Angle {}), spot_of(beam.end()))
    expect shown.x.is_near(drawn.x, 0.001) and shown.y.is_near(drawn.y, 0.001)
  }
}

test "the solid is made of true cubes, in either reading" {
  reading = each(Reading.from_above, Reading.from_below)
  for beam in levels.all[0].beams() {
    (from, to) = (vertex_of(beam.start, reading), vertex_of(beam.end(), reading))
    lengths =
      [to.x - from.x, to.y - from.y, to.z - from.z].map(it => it.abs().round().to_int() else -1)
    expect lengths.sorted() == [0, 0, 160]
  }
}

test "from the side, the two readings put the same corner on opposite hands" {
  course = levels.all[0]
  ramp = course.beams().first_where(beam => beam.axis == :ramp) else panic("no ramp")
  side_on = Angle { yaw: pi / 2.0, solidity: 1.0 }
  (above, below) = (Turntable(course, :from_above), Turntable(course, :from_below))
  expect above.project(ramp.end(), side_on).x > above.project(ramp.start, side_on).x + 100.0
  expect below.project(ramp.end(), side_on).x < below.project(ramp.start, side_on).x - 100.0
}
