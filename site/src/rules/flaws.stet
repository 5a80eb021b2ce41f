// What keeps a layout from being played.
import ./attempt {
  door_height, is_in_doorway, is_touching, is_within_reach, touching_distance, waist_height,
}
import ./block { is_as_built }
import ./crossing { Crossing, find_crossing, touch_at }
import ./layout { Fixture, Layout }
import ./space { Beam, Point }

// `touching` has a point for each place where two beams touch. A spark goes by its index.
pub type Flaw = missing(Fixture) | touching(List<Point>) | spark_at_door(Int)

pub fn flaws_of(built: Layout) -> List<Flaw> {
  claim result.is_empty() == is_flawless(built)

  var flaws = List<Flaw>()
  if built.start is none { flaws.push(:missing(:start)) }
  if built.door is none { flaws.push(:missing(:door)) }
  touches = touches_among(built.beams())
  if not touches.is_empty() { flaws.push(:touching(touches)) }
  sill = built.point_at(built.door else return flaws)
  for index, spark in built.sparks {
    if is_found_from_doorway(spark.point(), sill) { flaws.push(:spark_at_door(index)) }
  }

  flaws
}

// The rule: two different beams have a point in common, which isn't a corner of both.
pub spec fn clash_at(own: Beam, other: Beam, at: Crossing) -> Bool {
  own != other
    and 0 <= at.own_step <= own.axis.steps
    and 0 <= at.other_step <= other.axis.steps
    and touch_at(own, at.own_step, other, at.other_step)
    and (0 < at.own_step < own.axis.steps or 0 < at.other_step < other.axis.steps)
}

pub spec fn clash(own: Beam, other: Beam) -> Bool {
  opaque
  any at: Crossing { clash_at(own, other, at) }
}

pub spec fn none_clash(beams: [Beam]) -> Bool {
  every later in 0..beams.size {
    every earlier in 0..later { not clash(beams[later], beams[earlier]) }
  }
}

pub spec fn is_flawless(built: Layout) -> Bool {
  built.start is not none
    and none_clash(built.beams())
    and built.door is some(door)
    and every spark in built.sparks {
      not any feet: Point {
        is_in_doorway(feet, built.point_at(door)) and is_within_reach(feet, spark.point())
      }
    }
}

fn touches_among(beams: [Beam]) -> List<Point> {
  spec is_built = every beam in beams { is_as_built(beam) }
  claim if is_built { result.is_empty() == none_clash(beams) }

  var points = List<Point>()
  for later, own in beams {
    for earlier, other in beams[..later] {
      invariant if is_built {
        points.is_empty()
          == (none_clash(beams[..later]) and every i in 0..earlier { not clash(own, beams[i]) })
      }

      if touching_point(own, other) is some(point) { points.push(point) }
    }
  }

  points
}

// Where the two clash, or the middle of the stretch over which they do.
fn touching_point(own: Beam, other: Beam) -> Point? {
  claim if own.axis != other.axis or own.tilt == other.tilt {
    (result is not none) == clash(own, other)
  }

  steps = own.axis.steps
  if own.axis == other.axis {
    shift = if own.axis == :post {
      (other.start.y - own.start.y) / own.axis.dy
    } else {
      (other.start.x - own.start.x) / own.axis.dx
    }

    overlaps = 0 < shift.abs() < steps and own.at(shift) == other.start
    prove if overlaps and own.tilt == other.tilt {
      clash_at(
        own,
        other,
        if shift > 0 {
          Crossing { own_step: shift, other_step: 0 }
        } else {
          Crossing { own_step: 0, other_step: -shift }
        },
      )
    }

    return if overlaps { own.at((shift + steps) / 2) } else { none }
  }

  Crossing { own_step, other_step } = try find_crossing(own, other)
  is_midway = 0 < own_step < steps or 0 < other_step < other.axis.steps
  if is_midway and own.at(own_step) == other.at(other_step) { own.at(own_step) } else { none }
}

fn is_found_from_doorway(spark: Point, sill: Point) -> Bool {
  claim result == any feet: Point { is_in_doorway(feet, sill) and is_within_reach(feet, spark) }

  // Of the places in the doorway, this is the nearest to the spark.
  feet = Point {
    ..sill,
    x: spark.x.clamp(sill.x - touching_distance, sill.x + touching_distance),
    y: (spark.y - waist_height).clamp(sill.y - touching_distance, sill.y + door_height),
  }

  is_touching(feet, spark)
}
