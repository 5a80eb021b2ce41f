// Which way the player is pushing, and which beam that picks at a corner.
import ./space { Axis, Beam, Point }

pub type Sign = Int where -1 <= it <= 1
pub data Steering { x: Sign = 0, y: Sign = 0 }

// How well this agrees with going forward along an axis. Sideways counts for a little more, so a
// diagonal picks a ramp first, then a rail, and a post last.
pub fn Steering.pull_along(self, axis: Axis) -> Int {
  // Otherwise a climber would run on past the top of a post, and up the ramp.
  if axis == :ramp and @x == 0 { return 0 }
  5 * @x * axis.dx + 4 * @y * axis.dy
}

// A beam that leads away from a corner, forward from its start or backward from its end.
pub data Branch { beam: Beam, direction: Sign }

pub fn Branch.first_step(self) -> Int {
  if @direction > 0 { 0 } else { @beam.axis.steps }
}

pub spec fn leads_away(beam: Beam, corner: Point, steering: Steering) -> Bool {
  pull = steering.pull_along(beam.axis)
  (pull > 0 and beam.has_point(0, corner)) or (pull < 0 and beam.has_point(beam.axis.steps, corner))
}

pub fn choose_branch(beams: [Beam], corner: Point, steering: Steering) -> Branch? {
  // Beams that only meet on the page aren't joined. They have to meet in depth too.
  claim if result is some(branch) {
    beams.has(branch.beam) and branch.beam.at(branch.first_step()) == corner
  }

  // It leads the way that the player is pushing, and there's none only if no beam does.
  claim if result is some(branch) { branch.direction * steering.pull_along(branch.beam.axis) > 0 }
  claim if result is none {
    every beam in beams { not leads_away(beam, corner, steering) }
  }

  var best: Branch? = none, best_pull = 0
  for done, beam in beams {
    invariant if best is none {
      best_pull == 0
        and every earlier in beams[..done] { not leads_away(earlier, corner, steering) }
    }

    if not beam.has_corner(corner) { continue }
    direction: Sign = if beam.start == corner { 1 } else { -1 }
    pull = direction * steering.pull_along(beam.axis)
    if pull > best_pull {
      best = Branch { beam, direction }
      best_pull = pull
    }
  }

  best
}

// Changes `value` by at most `rate`, to bring it nearer to `target`.
pub fn approach(value: Int, target: Int, rate: Int) -> Int {
  target.clamp(value - rate, value + rate)
}

// A runner who pushes one way is then going that way, or at least less fast the other way.
pub spec fn obeys(push: Int, old_speed: Int, speed: Int) -> Bool {
  (push <= 0 or speed > min(0, old_speed)) and (push >= 0 or speed < max(0, old_speed))
}
