// What keeps a layout from being played.
import ./attempt { is_in_doorway, is_within_reach }
import ./crossing { Crossing, find_crossing, touch_at }
import ./layout { Fixture, Layout }
import ./space { Beam, Point, units_per_pixel }

// `touching` has a point for each place where two beams touch. A spark goes by its index.
pub type Flaw = missing(Fixture) | touching(List<Point>) | spark_at_door(Int)

pub fn flaws_of(built: Layout) -> List<Flaw> {
  var flaws = List<Flaw>()
  if built.start is none { flaws.push(:missing(:start)) }
  if built.door is none { flaws.push(:missing(:door)) }
  touches = touches_among(built.beams())
  if not touches.is_empty() { flaws.push(:touching(touches)) }
  sill = built.point_at(built.door else return flaws)
  for index, spark in built.sparks {
    if is_found_from_doorway(spark.point(), sill) { flaws.push(:spark_at_door(index)) }
  }

  flaws
}

// The rule: two different beams have a point in common, which isn't a corner of both.
pub spec fn clash_at(own: Beam, other: Beam, at: Crossing) -> Bool {
  own != other
    and 0 <= at.own_step <= own.axis.steps
    and 0 <= at.other_step <= other.axis.steps
    and touch_at(own, at.own_step, other, at.other_step)
    and (0 < at.own_step < own.axis.steps or 0 < at.other_step < other.axis.steps)
}

fn touches_among(beams: [Beam]) -> List<Point> {
  var points = List<Point>()
  for later, own in beams {
    for other in beams[..later] {
      if touching_point(own, other) is some(point) { points.push(point) }
    }
  }

  points
}

// Where the two clash, or the middle of the stretch over which they do.
fn touching_point(own: Beam, other: Beam) -> Point? {
  steps = own.axis.steps
  if own.axis == other.axis {
    shift = if own.axis == :post {
      (other.start.y - own.start.y) / own.axis.dy
    } else {
      (other.start.x - own.start.x) / own.axis.dx
    }

    overlaps = 0 < shift.abs() < steps and own.at(shift) == other.start
    return if overlaps { own.at((shift + steps) / 2) } else { none }
  }

  Crossing { own_step, other_step } = try find_crossing(own, other)
  is_midway = 0 < own_step < steps or 0 < other_step < other.axis.steps
  if is_midway and own.at(own_step) == other.at(other_step) { own.at(own_step) } else { none }
}

fn is_found_from_doorway(spark: Point, sill: Point) -> Bool {
  claim result == any feet: Point { is_in_doorway(feet, sill) and is_within_reach(feet, spark) }

  (spark.x - sill.x).abs() <= 60 * units_per_pixel
    and -42 * units_per_pixel <= spark.y - sill.y <= 106 * units_per_pixel
}
