import ./block { Block }
import ./layout { Place, plank, plank_block }
import ./levels

fn plank_with(cube: Block) -> Layout { Layout { ..plank, blocks: [plank_block, cube] } }

fn flaws_with_spark(x: Int, y: Int) -> List<Flaw> {
  flaws_of(Layout { ..plank, sparks: [Place { x: 0, y: 900 }, Place { x, y }] })
}

expect flaws_of(plank) == []
expect flaws_of(Layout {}) == [:missing(:start), :missing(:door)]
expect flaws_of(Layout { ..plank, door: none }) == [:missing(:door)]
expect flaws_of(Layout.of(levels.all[each(0..levels.all.size)])) == []

test "a cube at (80, 0) touches Plank in the layers from -1 to 1, and in no other" {
  layer = each(-3..=3)
  flaws = flaws_of(plank_with(Block { x: 80, y: 0, layer }))
  if layer.abs() <= 1 { expect flaws is [:touching(_)] } else { expect flaws == [] }
}

test "a touch is marked where it is" {
  [:touching(points)] = flaws_of(plank_with(Block { x: 80, y: 0, layer: -1 })) else panic("none")
  expect Set.of(points)
    == Set.of([(160, 48), (144, 160), (304, 160)].map(((x, y)) => Point.from_pixels(x, y)))
}

test "blocks may share corners and whole beams" {
  (x, y, layer) = each((480, 0, 0), (480, 160, 0), (160, 0, 0), (64, 48, 1), (-224, -208, -1))
  expect flaws_of(plank_with(Block { x, y, layer })) == []
  expect flaws_of(plank_with(plank_block)) == []
}

test "a pixel's overlap is a flaw, and a pixel's gap isn't" {
  expect flaws_of(plank_with(Block { x: 479, y: 0, layer: 0 })) is [:touching(_)]
  expect flaws_of(plank_with(Block { x: 480, y: 159, layer: 0 })) is [:touching(_)]
  expect flaws_of(plank_with(Block { x: 481, y: 0, layer: 0 })) == []
}

test "a spark is a flaw up to the last pixel from which the doorway reaches it" {
  for (x, y) in [(420, 24), (540, 24), (480, 106), (480, -42), (420, 106)] {
    expect flaws_with_spark(x, y) == [:spark_at_door(1)]
  }

  for (x, y) in [(419, 24), (541, 24), (480, 107), (480, -43)] {
    expect flaws_with_spark(x, y) == []
  }
}

// Cubes that start on multiples of 16 pixels can only touch at every tenth of a beam.
fn tenths(beam: Beam) -> List<Point> { List.filled_by(11, i => beam.at(i * beam.axis.steps / 10)) }

type Nearby = Int where -16 <= it <= 16

test "two cubes are flawed just when a walk along their beams finds a touch" (
  x: Nearby,
  y: Nearby,
) {
  cube = Block { x: 0, y: 0, layer: 0 }
  for layer in -2..=2 {
    other = Block { x: 16 * x, y: 16 * y, layer }
    is_touching = cube.beams().any(
      a => other.beams().any(
        b => a != b
          and tenths(a).any(
            point => tenths(b).has(point) and not (a.has_corner(point) and b.has_corner(point))
          )
      )
    )

    expect flaws_of(Layout { blocks: [cube, other] }).any(it => it is :touching(_)) == is_touching
  }
}
