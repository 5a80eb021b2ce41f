// Watches an attempt being played, and expects each tick and flip to keep README.md's rules.
//
// Its geometry and its numbers are its own, so that it can't share a mistake with the code or with
// the claims.
import ./attempt { Attempt }
import ./flight { Flight }
import ./footing { Footing }
import ./level { Level }
import ./runner { Runner }
import ./space { Beam, Point }
import ./steering { Steering }
import ./trail { Mark }

const twelve_pixels = 1440

// What the referee has had to judge, so that a test can tell that its play reached every rule.
pub type Sight =
  | barred_on_rail
  | barred_on_post
  | barred_on_ramp
  | underpass
  | turn
  | edge
  | wall
  | open_wall
  | ceiling
  | low_ceiling
  | open_ceiling
  | landing
  | choice_of_rails
  | fall
  | ramp_piece
  | leap

pub type Referee {
  pub readonly played: Attempt,
  pub readonly sights: Set<Sight> = Set(),
  // These have the depths from before any flip.
  built: List<Beam>,
  last_rail: Footing,
  route_at_last_rail: List<Mark>,
}

pub fn Referee.new(course: Level) -> Referee {
  played = Attempt(course)
  last_rail = Footing { beam: Beam { start: course.start, axis: :rail }, step: 720 }
  Referee { route_at_last_rail: played.route.marks, played, built: course.beams(), last_rail }
}

pub fn Referee.ask_to_jump(edit self) { @played.ask_to_jump() }

pub fn Referee.flip(edit self) {
  (feet, route) = (@played.runner.point(), @played.route)
  @played.flip()
  expect @played.runner.point() == Point { ..feet, depth: -feet.depth } and @played.route == route
  expect (@played.reading == :from_above) == (@played.flips % 2 == 0)
  expect @played.beams == @built.map(beam => @turned(beam))
}

fn Referee.turned(self, beam: Beam) -> Beam {
  if @played.flips % 2 == 0 { return beam }
  Beam {
    start: Point { ..beam.start, depth: -beam.start.depth },
    axis: beam.axis,
    tilt: -beam.tilt,
  }
}

pub fn Referee.tick(edit self, push: Steering) {
  if @played.is_finished { return }
  (before, sparks, marks) = (@played.runner, @played.sparks_left, @played.route.marks.size)
  if @played.tick(push) == :fell { return @judge_fall(before, sparks) }

  after = @played.runner
  (from, to) = (before.point(), after.point())
  expect (to.x - from.x).abs() <= 805 and (to.y - from.y).abs() <= 1000

  // A runner who has run off an edge may still jump, and one who has jumped may not.
  has_jumped = after.stance is :in_air(_) and after.jump_allowed_ticks == 0
  if before.stance is :on_beam(footing) and not has_jumped {
    @judge_run(footing, push)
  } else {
    @judge_flight(before)
  }

  @judge_route(marks, has_leaped: before.stance is :in_air(_) and from.depth != to.depth)
  if after.stance is :on_beam(footing) { @note_footing(footing) }
}

fn Referee.note_footing(edit self, footing: Footing) {
  beam = @turned(footing.beam)
  expect @built.has(beam) and beam.has_step(footing.step)
  if beam.axis != :rail or beam == @last_rail.beam { return }
  @last_rail = Footing { beam, step: footing.step }
  @route_at_last_rail = @played.route.marks
}

fn Referee.judge_fall(edit self, before: Runner, sparks: [Point]) {
  @sights.add(:fall)
  expect before.stance is :in_air(_) and @built.all(beam => before.point().y < beam.start.y)
  expect @played.runner.stance == :on_beam(Footing { ..@last_rail, beam: @turned(@last_rail.beam) })
  expect @played.sparks_left == sparks and @played.route.marks == @route_at_last_rail
}

fn Referee.judge_run(edit self, before: Footing, push: Steering) {
  (from, to) = (before.point(), @played.runner.point())
  :on_beam(after) = @played.runner.stance else {
    @sights.add(:edge)
    @judge_leg(from, to)
    expect before.beam.has_corner(to) and push.x != 0
    expect not @played.beams.any(beam => leads_sideways(beam, to, push.x))
    return
  }

  var corner = from
  if after.beam != before.beam {
    @sights.add(:turn)
    corner = if before.beam.has_corner(after.beam.start) {
      after.beam.start
    } else {
      after.beam.end()
    }

    expect before.beam.has_corner(corner)
  }

  @judge_leg(from, corner)
  @judge_leg(corner, to)
  if after.is_blocked { return @judge_block(after) }

  // Nothing's in the way, so the runner goes as far as their speed takes them, or ends at a corner.
  distance = length(from, corner) + length(corner, to)
  is_at_corner = after.speed == 0 and after.beam.has_corner(to)
  expect is_at_corner or distance.is_near(F64(5 * after.speed.abs()), 0.001)
}

fn Referee.judge_leg(edit self, from: Point, to: Point) {
  for beam in @played.beams {
    order = order_at_crossing(from, to, beam)
    expect order != -1
    if order == 1 { @sights.add(:underpass) }
  }
}

fn Referee.judge_block(edit self, footing: Footing) {
  ahead = footing.beam.at(footing.step + footing.speed.sign() * twelve_pixels / 5)
  expect @played.beams.any(beam => order_at_crossing(footing.point(), ahead, beam) == -1)
  @sights.add(match footing.beam.axis {
    :rail => :barred_on_rail
    :post => :barred_on_post
    :ramp => :barred_on_ramp
  })
}

fn Referee.judge_flight(edit self, before: Runner) {
  (from, to) = (before.point(), @played.runner.point())
  posts = @played.beams.filter(it => it.axis == :post and it.start.y <= from.y <= it.end().y)
  walls = posts.filter(post => post.start.depth < from.depth).map(post => post.start.x)
  expect not walls.any(x => from.x < x <= to.x or to.x <= x < from.x)
  if posts.any(post => min(from.x, to.x) < post.start.x < max(from.x, to.x)) {
    @sights.add(:open_wall)
  }

  rails = @played.beams.filter(
    it => it.axis == :rail and it.start.x <= to.x <= it.end().x and it.start.y <= from.y
  )
  expect rails.all(rail => rail.start.y <= to.y)

  match @played.runner.stance {
    :on_beam(footing) => @judge_landing(before, footing, rails)
    :in_air(flight) => {
      expect to.depth == from.depth
      @judge_height(before, flight)
      if flight.is_blocked {
        @sights.add(:wall)
        expect walls.any(x => 0 < (x - to.x) * flight.x_speed.sign() <= twelve_pixels)
      } else {
        expect to.x == from.x + flight.x_speed
      }
    }
  }
}

fn Referee.judge_height(edit self, before: Runner, after: Flight) {
  (from, to, speed) = (before.point(), after.at, free_y_speed(before))
  overhead = @played.beams.filter(
    it => it.axis == :rail and it.start.x <= to.x <= it.end().x and it.start.y > from.y
  )
  ceiling = overhead.filter(it => it.start.depth < from.depth).map(it => it.start.y).min()
  if speed > 0 and ceiling is some(y) and y - (from.y + speed) < twelve_pixels {
    is_low = y - from.y < twelve_pixels
    @sights.add(if is_low { :low_ceiling } else { :ceiling })
    expect (to.y, after.y_speed) == (if is_low { from.y } else { y - twelve_pixels }, 0)
  } else {
    if overhead.any(rail => rail.start.y <= to.y) { @sights.add(:open_ceiling) }
    expect (to.y, after.y_speed) == (from.y + speed, speed)
  }
}

// How far up a tick in the air would go, with nothing in the way.
fn free_y_speed(before: Runner) -> Int {
  (speed, is_jumping) = match before.stance {
    :on_beam(footing) if footing.is_blocked => (0, true)
    :on_beam(footing) => (footing.speed * footing.beam.axis.dy, true)
    :in_air(flight) =>
      (flight.y_speed, min(before.jump_wanted_ticks, before.jump_allowed_ticks) > 0)
  }

  if is_jumping { 488 + max(0, speed) / 3 } else { max(speed - 12, -1000) }
}

// `rails` are those that were under the runner's feet.
fn Referee.judge_landing(edit self, before: Runner, footing: Footing, rails: [Beam]) {
  @sights.add(:landing)
  feet = footing.point()
  expect rails.has(footing.beam)
  expect rails.all(rail => rail.start.y < feet.y or rail.start.depth >= feet.depth)

  :in_air(flight) = before.stance else panic("a jump landed in its first tick")
  lowest = flight.at.y + flight.y_speed
  if rails.any(rail => lowest < rail.start.y and rail.start.depth < feet.depth) {
    @sights.add(:choice_of_rails)
  }
}

fn Referee.judge_route(edit self, old_size: Int, has_leaped: Bool) {
  marks: List<Mark> = @played.route.marks[old_size - 1..]
  if not @played.is_finished {
    expect marks[1..].count(it => it.is_leap) == if has_leaped { 1 } else { 0 }
  }

  @judge_pieces(marks)
}

// However little room it has, a drawing of the route goes the whole way, and by the same leaps.
pub fn Referee.judge_drawing(edit self, room: Int) {
  route = @played.route
  drawn = route.abridged(room, @built)
  expect drawn.marks.first() == route.marks.first() and drawn.marks.last() == route.marks.last()
  expect drawn.leaps() == route.leaps()
  if route.marks.size <= room { expect drawn == route }

  // Its marks are the route's, in the same order.
  var matched = 0
  for mark in route.marks {
    if drawn.marks.get(matched) == mark { matched += 1 }
  }

  expect matched == drawn.marks.size
  @judge_pieces(drawn.marks)
}

fn Referee.judge_pieces(edit self, marks: [Mark]) {
  for i in 1..marks.size {
    (from, to) = (marks[i - 1].at, marks[i].at)
    if marks[i].is_leap {
      @sights.add(:leap)
      expect (from.x, from.y) == (to.x, to.y) and from.depth != to.depth
    } else if from.depth != to.depth {
      @sights.add(:ramp_piece)
      expect @built.any(beam => is_on_ramp(from, beam) and is_on_ramp(to, beam))
    }
  }
}

fn is_on_ramp(point: Point, beam: Beam) -> Bool {
  (x, y, depth) = (point.x - beam.start.x, point.y - beam.start.y, point.depth - beam.start.depth)
  beam.axis == :ramp and 0 <= depth <= 19200 and 10 * x == 4 * depth and 10 * y == 3 * depth
}

fn leads_sideways(beam: Beam, corner: Point, way: Int) -> Bool {
  beam.axis != :post and corner == if way > 0 { beam.start } else { beam.end() }
}

fn length(from: Point, to: Point) -> F64 { F64(to.x - from.x).hypot(F64(to.y - from.y)) }

// If a move comes to the beam on the page, this is -1 where the beam is in front, 1 where it's
// behind, and 0 where they touch. A move doesn't come to a beam that it starts on.
fn order_at_crossing(from: Point, to: Point, beam: Beam) -> Int? {
  (a, b) = (beam.start, beam.end())
  (from_side, to_side) = (side_of(a, b, from), side_of(a, b, to))
  if from_side == 0 or from_side.sign() == to_side.sign() { return none }
  (a_side, b_side) = (side_of(from, to, a), side_of(from, to, b))
  if a_side.sign() == b_side.sign() { return none }

  // Each depth is a weighted sum of its line's two ends, and both pairs of weights have one total.
  beam_depth = a.depth * b_side.abs() + b.depth * a_side.abs()
  own_depth = from.depth * to_side.abs() + to.depth * from_side.abs()
  (beam_depth - own_depth).sign()
}

// This grows with a point's distance from the line through a and b, and its sign gives the side.
fn side_of(a: Point, b: Point, point: Point) -> Int {
  (b.x - a.x) * (point.y - a.y) - (b.y - a.y) * (point.x - a.x)
}
