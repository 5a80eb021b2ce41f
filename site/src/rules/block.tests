import ./space { Point }

const cube = Block { x: 10, y: 20, layer: 1 }

expect cube.corner(0, 0, 0) == Point.from_pixels(10, 20, depth: 160)
expect cube.corner(1, 1, 1) == Point.from_pixels(234, 228, depth: 320)

test "a cube has twelve edges, and three meet at each corner" {
  beams = cube.beams()
  expect beams.size == 12
  for beam in beams {
    expect beams.count(other => other.has_corner(beam.start)) == 3
    expect beams.count(other => other.has_corner(beam.end())) == 3
  }
}

test "neighboring cubes share the four edges between them" {
  expect Block { ..cube, wide: 2 }.beams().size == 20
  expect Block { ..cube, high: 2 }.beams().size == 20
  expect Block { ..cube, deep: 2 }.beams().size == 20
}
