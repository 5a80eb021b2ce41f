import ../rules/block { Block }
import ../rules/layout { plank, plank_block }

pub fn at_page(x: Int, y: Int) -> Spot { spot_of(Point.from_pixels(x, y)) }

test "corners that overlap are offered by depth, and one that's shared is offered once" {
  built = Layout {
    ..plank,
    blocks: [Block { x: 480, y: 0, layer: 0 }, plank_block, Block { x: 480, y: 0, layer: -4 }],
    door: Corner { block: 1 },
  }

  expect corners_nearest(built, :door, at_page(470, 9))
    == [Corner { block: 2 }, Corner { block: 1, across: 3 }]
}
