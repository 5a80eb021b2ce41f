import random
import ../rules/block { Block }
import ../rules/crossing { barred_step, find_crossing }
import ../rules/flaws { flaws_of }
import ../rules/flight { Flight }
import ../rules/layout { Corner, Layout }
import ../rules/levels

// Each beam with its color, in the order of painting.
fn painted(sheets: Sheets, viewpoint: Viewpoint) -> List<(Beam, Tone)> {
  sheets.coats(viewpoint).flat_map(coat => coat.beams.map(it => (it, coat.tone)))
}

test "at every crossing, the beam that blocks is painted red and on top, and no other is" {
  var scaffold = levels.all[each(0..levels.all.size)].beams()
  if each(false, true) { scaffold = scaffold.map(beam => beam.flipped()) }
  sheets = Sheets(scaffold)
  for own in scaffold {
    for other in scaffold {
      Crossing { own_step, other_step } = find_crossing(own, other) else continue
      if own.at(own_step) == other.at(other_step) { continue }
      blocks = barred_step(own, other) is not none
      runner = Viewpoint.of(:on_beam(Footing { beam: own, step: own_step }))
      for viewpoint in [runner, Viewpoint { depth: own.at(own_step).depth }] {
        shown = painted(sheets, viewpoint)
        expect shown.size == scaffold.size
        own_order = shown.find_where(it => it.0 == own) else panic("it isn't painted")
        other_order = shown.find_where(it => it.0 == other) else panic("it isn't painted")
        expect blocks == (other_order > own_order)
        expect shown[other_order].1 == if blocks { :in_front } else { :behind }
      }
    }
  }
}

test "a cube's near square breaks the two lines that pass behind it, and nothing else is broken" {
  beams = Block { x: 0, y: 0, layer: 0 }.beams()
  gaps = Sheets(beams).coats(Viewpoint { depth: 0 }).map(coat => coat.gaps)
  expect gaps == ["", "", "M51.5 -160L76.5 -160M160 -35.5L160 -60.5"]
}

// Three cubes that overlap on the page without touching, in one layer or in those next to it.
fn huddle(edit rng: random.Rng) -> List<Beam> {
  loop {
    blocks =
      List.filled_by(3, _ => Block { x: rng.below(240), y: rng.below(240), layer: rng.below(3) })
    built = Layout { blocks, start: Corner { block: 0 }, door: Corner { block: 1 } }
    if flaws_of(built).is_empty() { return built.beams() }
  }
}

test "what crosses my beam, or could stop me as I turn off it, is red in front and blue behind" (
  seed: u32,
  is_flipped: Bool,
) {
  set_time_limit(120s)
  var rng = random.new(seed)
  scaffold = huddle(edit rng).map(it => if is_flipped { it.flipped() } else { it })
  sheets = Sheets(scaffold)
  for own in scaffold[..12] {
    for step in [0, 1 + rng.below(own.axis.steps - 1), own.axis.steps] {
      shown = painted(sheets, Viewpoint.of(:on_beam(Footing { beam: own, step })))
      expect shown.size == scaffold.size and scaffold.all(beam => shown.any(it => it.0 == beam))
      for way_order, (way, _) in shown {
        if way != own and not way.has_corner(own.at(step)) { continue }
        for other_order, (other, tone) in shown {
          found = find_crossing(way, other) else continue
          distance = spot_of(way.at(found.own_step)).distance(spot_of(own.at(step)))
          if way != own and distance > 12.0 { continue }
          lead = way.at(found.own_step).depth - other.at(found.other_step).depth
          if lead > 0 { expect tone == :in_front and other_order > way_order }
          if lead < 0 { expect tone == :behind and other_order < way_order }
        }
      }
    }
  }
}

test "in the air, the posts and rails that could stop me are red, and no others" (seed: u32) {
  var rng = random.new(seed)
  depth = 40 * rng.below(13)
  runner = Flight { at: Point.from_pixels(100, 100, depth: depth), x_speed: 0, y_speed: 0 }
  for (beam, tone) in painted(Sheets(huddle(edit rng)), Viewpoint.of(:in_air(runner))) {
    if beam.axis != :ramp {
      expect (tone == :in_front) == (beam.start.depth < runner.at.depth)
    }
  }
}

test "in the eight, each beam has the color of its depth, wherever on a beam the runner is" {
  scaffold = levels.all[each(0..levels.all.size)].beams()
  sheets = Sheets(scaffold)
  for beam in scaffold {
    for step in [0, 1, beam.axis.steps - 1, beam.axis.steps] {
      expect sheets.coats(Viewpoint.of(:on_beam(Footing { beam, step })))
        == sheets.coats(Viewpoint { depth: beam.at(step).depth })
    }
  }
}
