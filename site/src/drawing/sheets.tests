import random
import ../rules/block { Block }
import ../rules/crossing { barred_step, find_crossing }
import ../rules/flaws { flaws_of }
import ../rules/flight { Flight }
import ../rules/layout { Corner, Layout }
import ../rules/levels

test "at every crossing, the beam that blocks is painted red and on top, and no other is" {
  var beams = levels.all[each(0..levels.all.size)].beams()
  if each(false, true) { beams = beams.map(beam => beam.flipped()) }
  sheets = stack(beams)
  expect sheets.sum(sheet => sheet.beams.size) == beams.size
  for own_order, own_sheet in sheets {
    for other_order, other_sheet in sheets {
      for own in own_sheet.beams {
        for other in other_sheet.beams {
          found = find_crossing(own, other) else continue
          if own.at(found.own_step) == other.at(found.other_step) { continue }
          blocks = barred_step(own, other) is not none
          expect blocks == (other_order > own_order)
          tone = other_sheet.tone(own.at(found.own_step).depth)
          expect tone == if blocks { :in_front } else { :behind }
        }
      }
    }
  }
}

test "a cube's near square breaks the two lines that pass behind it, and nothing else is broken" {
  beams = Block { x: 0, y: 0, layer: 0 }.beams()
  gaps = stack(beams).map(sheet => sheet.gap_path(beams))
  expect gaps == ["", "", "M51.5 -160L76.5 -160M160 -35.5L160 -60.5"]
}

// Three cubes that overlap on the page without touching, in one layer or in those next to it.
fn huddle(edit rng: random.Rng) -> List<Beam> {
  loop {
    blocks =
      List.filled_by(3, _ => Block { x: rng.below(240), y: rng.below(240), layer: rng.below(3) })
    built = Layout { blocks, start: Corner { block: 0 }, door: Corner { block: 1 } }
    if flaws_of(built).is_empty() { return built.beams() }
  }
}

// Each beam's color, in the order that the stage paints them.
fn painted(scaffold: [Beam], runner: Stance) -> List<(Beam, Tone)> {
  crossers = junction_near(runner).map(it => it.crossers(scaffold)) else Map()
  tones: List<Tone?> = [none, :behind, :in_front]
  stack(scaffold).flat_map(sheet => tones.flat_map(tone => {
    sheet.part(crossers, tone).beams.map(it => (it, tone else sheet.tone(runner.point().depth)))
  }))
}

test "what crosses my beam, or could stop me as I turn off it, is red in front and blue behind" (
  seed: u32,
  is_flipped: Bool,
) {
  set_time_limit(120s)
  var rng = random.new(seed)
  scaffold = huddle(edit rng).map(it => if is_flipped { it.flipped() } else { it })
  for own in scaffold[..12] {
    for step in [0, 1 + rng.below(own.axis.steps - 1), own.axis.steps] {
      coats = painted(scaffold, :on_beam(Footing { beam: own, step }))
      expect coats.size == scaffold.size and scaffold.all(beam => coats.any(it => it.0 == beam))
      for way_order, (way, _) in coats {
        if way != own and not way.has_corner(own.at(step)) { continue }
        for other_order, (other, tone) in coats {
          found = find_crossing(way, other) else continue
          distance = spot_of(way.at(found.own_step)).distance(spot_of(own.at(step)))
          if way != own and distance > 12.0 { continue }
          lead = way.at(found.own_step).depth - other.at(found.other_step).depth
          if lead > 0 { expect tone == :in_front and other_order > way_order }
          if lead < 0 { expect tone == :behind and other_order < way_order }
        }
      }
    }
  }
}

test "in the air, the posts and rails that could stop me are red, and no others" (seed: u32) {
  var rng = random.new(seed)
  depth = 40 * rng.below(13)
  runner = Flight { at: Point.from_pixels(100, 100, depth: depth), x_speed: 0, y_speed: 0 }
  for (beam, tone) in painted(huddle(edit rng), :in_air(runner)) {
    if beam.axis != :ramp {
      expect (tone == :in_front) == (beam.start.depth < runner.at.depth)
    }
  }
}

test "no beam of the eight has to be told apart from its sheet" {
  scaffold = levels.all[each(0..levels.all.size)].beams()
  for beam in scaffold {
    for corner in [beam.start, beam.end()] {
      expect Junction { corner, axis: beam.axis }.crossers(scaffold).size == 0
    }
  }
}
