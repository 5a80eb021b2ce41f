// The three faces that a block turns toward the player. Shading them helps the eye to flip too.
import ../rules/block { Block }
import ../rules/space { Point, Reading }

pub type Facing = near | side | lid
pub data Face { facing: Facing, corners: List<Point> }

pub fn visible_faces(cubes: Block, reading: Reading) -> List<Face> {
  Block { wide, high, deep, .. } = cubes
  (across, up, back) = if reading == :from_above { (wide, high, 0) } else { (0, 0, deep) }
  square = [(0, 0), (1, 0), (1, 1), (0, 1)]
  [
    Face { facing: :near, corners: square.map(((a, b)) => cubes.corner(a * wide, b * high, back)) },
    Face {
      facing: :side,
      corners: square.map(((a, b)) => cubes.corner(across, a * high, b * deep)),
    },
    Face { facing: :lid, corners: square.map(((a, b)) => cubes.corner(a * wide, up, b * deep)) },
  ]
}
