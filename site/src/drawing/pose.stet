// The runner's joints. They're drawn facing right, with their feet at the origin.
import math { pi }
import ../rules/runner { Runner }
import ./pen { Spot, path_through, spot_of }

// The angles of a limb's two halves, in radians forward from straight down.
type Limb { upper: F64, lower: F64 }

pub type Pose { lean: F64, legs: List<Limb>, arms: List<Limb>, wind: F64 }

fn limb(upper: F64, lower: F64) -> Limb { Limb { upper, lower } }

const standing = Pose {
  lean: 0.0,
  legs: [limb(0.25, 0.1), limb(-0.15, -0.25)],
  arms: [limb(0.3, 0.5), limb(-0.35, -0.2)],
  wind: 0.0,
}

const pushing = Pose {
  lean: 0.2,
  legs: [limb(0.5, -0.2), limb(-0.4, -0.6)],
  arms: [limb(0.7, 2.7), limb(1.1, 3.0)],
  wind: 0.0,
}

const leaping = Pose {
  lean: 0.2,
  legs: [limb(1.3, 0.2), limb(-0.5, -1.4)],
  arms: [limb(1.6, 2.4), limb(-1.3, -0.7)],
  wind: 1.0,
}

pub fn Pose.of(runner: Runner) -> Pose {
  if runner.is_blocked() { return pushing }
  :on_beam(footing) = runner.stance else return leaping
  if footing.speed == 0 { return standing }

  // The stride follows the distance and not the time, so the feet keep pace with the beam.
  at = spot_of(footing.point())
  if footing.beam.axis == :post { return climbing(at.y / 12.0) }
  running(at.x * F64(runner.facing) / 15.0, effort: min(1.0, F64(footing.speed.abs()) / 60.0))
}

pub proof fn a_flip_moves_no_limb(runner: Runner) {
  claim identical(Pose.of(runner.flipped()), Pose.of(runner))
}

fn running(phase: F64, effort: F64) -> Pose {
  sides = [phase, phase + pi]
  reach = 0.4 + 0.55 * effort
  Pose {
    lean: 0.35,
    legs: sides.map(
      side => limb(0.2 + reach * side.sin(), reach * (side.sin() - 0.6 - 0.8 * side.cos()))
    ),
    arms: sides.map(side => limb(-reach * side.sin() - 0.2, 1.4 - reach * side.sin())),
    wind: effort,
  }
}

fn climbing(phase: F64) -> Pose {
  sides = [phase, phase + pi]
  Pose {
    lean: -0.25,
    legs: sides.map(side => limb(0.9 + 0.6 * side.sin(), -0.8)),
    arms: sides.map(side => limb(1.8 - 0.7 * side.sin(), 3.3)),
    wind: 0.0,
  }
}

fn reach_from(joint: Spot, angle: F64, length: F64) -> Spot {
  joint.moved(length * angle.sin(), length * angle.cos())
}

const hip = Spot { x: 0.0, y: -20.0 }

fn Pose.neck(self) -> Spot { reach_from(hip, pi - @lean, 13.0) }

pub fn Pose.head(self) -> Spot { reach_from(hip, pi - @lean, 20.0) }

pub fn Pose.body_path(self) -> Text {
  legs = @legs.map(leg => leg.path(hip, 9.0))
  arms = @arms.map(arm => arm.path(@neck(), 7.0))
  path_through([hip, @neck()]) + legs.join("") + arms.join("")
}

fn Limb.path(self, root: Spot, half_length: F64) -> Text {
  joint = reach_from(root, @upper, half_length)
  path_through([root, joint, reach_from(joint, @lower, half_length)])
}

// The scarf hangs down at rest, and streams out behind at speed.
pub fn Pose.scarf_path(self, ticks: Int) -> Text {
  var end = @neck(), spots: List<Spot> = [@neck().moved(2.5, 0.5), @neck()]
  for fold in 0..6 {
    flutter = (F64(ticks) / 5.0 - F64(fold) * 1.3).sin() * 0.45
    end = reach_from(
      end,
      -1.6 + @wind * flutter + (1.0 - @wind) * 0.28 * F64(fold),
      2.8 + 1.6 * @wind,
    )
    spots.push(end)
  }

  path_through(spots)
}
