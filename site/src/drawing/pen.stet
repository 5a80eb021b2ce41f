// Turns points into the pixels and paths of an SVG, whose y runs down.
import ../rules/space { Beam, Point, units_per_pixel }

pub data Spot { x: F64, y: F64 }

pub fn pixels(units: Int) -> F64 { F64(units) / F64(units_per_pixel) }

pub fn spot_of(point: Point) -> Spot { Spot { x: pixels(point.x), y: pixels(-point.y) } }

pub proof fn a_flip_moves_no_pixel(point: Point) {
  claim identical(spot_of(point.flipped()), spot_of(point))
}

pub fn Spot.moved(self, dx: F64, dy: F64) -> Spot { Spot { x: @x + dx, y: @y + dy } }

pub fn Spot.toward(self, other: Spot, share: F64) -> Spot {
  @moved((other.x - @x) * share, (other.y - @y) * share)
}

pub fn Spot.distance(self, other: Spot) -> F64 { (other.x - @x).hypot(other.y - @y) }

// How far along the line from `start` to `end` a spot is, where 1 is at the end.
pub fn share_along(start: Spot, end: Spot, spot: Spot) -> F64 {
  (x, y) = (end.x - start.x, end.y - start.y)
  ((spot.x - start.x) * x + (spot.y - start.y) * y) / (x * x + y * y)
}

pub fn whole(number: F64) -> Int { number.round().to_int() else panic("a pointer is nowhere") }

pub fn Spot.pair(self) -> Text { "{@x.round_to(2)} {@y.round_to(2)}" }

pub fn path_through(spots: [Spot]) -> Text {
  if spots.is_empty() { "" } else { "M" + spots.map(spot => spot.pair()).join("L") }
}

// A dot is a line that's too short to see, so that its round caps are all that shows. That puts any
// number of dots in one path, and sizes them by the stroke's width, which needn't scale with a
// zoom. The line has a little length so as not to rely on a browser capping one that has none.
pub fn path_of_dots(spots: [Spot]) -> Text { spots.map(spot => "M{spot.pair()}h0.01").join("") }

pub fn path_of_beams(beams: [Beam]) -> Text {
  beams.map(beam => path_through([spot_of(beam.start), spot_of(beam.end())])).join("")
}

pub proof fn a_flip_keeps_each_path(beam: Beam) {
  claim path_of_beams([beam.flipped()]) == path_of_beams([beam])
}

pub fn translate(point: Point) -> Text { "translate({spot_of(point).pair()})" }
