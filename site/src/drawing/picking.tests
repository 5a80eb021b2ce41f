import random
import ../rules/block { Block }
import ../rules/layout { Place, plank, plank_block }
import ./parts { at_page }

const crowded = Layout {
  ..plank,
  blocks: [plank_block, Block { x: 80, y: 0, layer: -2 }],
  sparks: [Place { x: 120, y: 100 }],
}

test "small things are picked first, then a block by its beam, and then the nearer block" {
  expect parts_under(crowded, :from_above, at_page(120, 100), 5.0)
    == [:spark(0), :block(1), :block(0)]
  expect parts_under(crowded, :from_below, at_page(120, 100), 5.0)
    == [:spark(0), :block(0), :block(1)]
  expect parts_under(crowded, :from_above, at_page(161, 100), 5.0) == [:block(0), :block(1)]
  expect parts_under(crowded, :from_above, at_page(480, 30), 5.0) == [:fixture(:door), :block(0)]
}

test "the paper beside a block's slanting edges isn't the block" {
  for (x, y) in [(5, 200), (540, 5), (-6, 80), (200, 214)] {
    expect parts_under(plank, :from_above, at_page(x, y), 5.0) == []
  }

  expect parts_under(plank, :from_above, at_page(540, 200), 5.0) == [:block(0)]
}

// Three blocks that overlap on the page, so that their dots fall on and around the other parts.
fn jumble(edit rng: random.Rng) -> Layout {
  blocks = List.filled_by(3, layer => Block { x: rng.below(200), y: rng.below(200), layer })
  Layout {
    blocks,
    start: Corner { block: 0, up: rng.below(2), back: rng.below(2) },
    door: Corner { block: 1, across: rng.below(2), up: rng.below(2), back: rng.below(2) },
    sparks: List.filled_by(3, _ => Place { x: rng.below(400), y: rng.below(400) }),
  }
}

// From a mouse at the closest zoom to a finger on a wide figure.
const slacks: List<F64> = [1.5, 12.0, 40.0, 160.0]

fn tap_at(built: Layout, fixture: Fixture, is_repeat: Bool, spot: Spot, slack: F64) -> Tap {
  under = parts_under(built, :from_above, spot, slack)
  tapped(built, Part.fixture(fixture), under, is_repeat, spot, slack)
}

fn small_parts(built: Layout) -> List<Part> { parts_of(built).filter(it => it is not :block(_)) }

// The middle and the tips of what's drawn, from the part's own place, with y running up.
fn tips_of(part: Part) -> List<(F64, F64)> {
  match part {
    :fixture(:start) => [(0.0, 18.0), (-5.0, 2.0), (5.0, 2.0), (0.0, 46.0), (-12.0, 22.0)]
    :fixture(:door) => [(0.0, 29.0), (-20.0, 0.0), (20.0, 0.0), (0.0, 58.0), (20.0, 38.0)]
    else => [(0.0, 0.0), (-14.0, 0.0), (14.0, 0.0), (0.0, 14.0), (0.0, -14.0)]
  }
}

test "a tap anywhere on a spark or the other fixture selects it, whatever dots are there" (
  seed: u32,
  fixture: Fixture,
  is_repeat: Bool,
) {
  var rng = random.new(seed)
  built = jumble(edit rng)
  others = small_parts(built).filter(it => it != :fixture(fixture))
  for part in others {
    for (x, y) in tips_of(part) {
      spot = spot_of(points_of(built, part)[0]).moved(x, -y)
      overlapping = others.filter(it => middle_of(built, it).distance(spot) <= 41.0)
      for slack in slacks {
        tap = tap_at(built, fixture, is_repeat, spot, slack)
        expect overlapping.any(it => tap == :select(it))
      }
    }
  }
}

test "a tap beside the parts goes to the nearest of them, or of the dots" (
  seed: u32,
  fixture: Fixture,
  is_repeat: Bool,
) {
  var rng = random.new(seed)
  built = jumble(edit rng)
  for _ in 0..40 {
    spot = at_page(rng.below(440), rng.below(440))
    if small_parts(built).any(it => middle_of(built, it).distance(spot) <= 41.0) { continue }
    dots = built.corners_for(fixture)
      .map(at => (spot_of(foot_of(built, fixture, at)).distance(spot), Tap.put(fixture, at)))

    parts = small_parts(built)
      .filter(it => it != :fixture(fixture))
      .map(it => (middle_of(built, it).distance(spot), Tap.select(it)))

    [(gap, wanted), (next_gap, _), ..] =
      (dots + parts).sorted_by(it => whole(it.0 * 100.0)) else panic("too few")
    is_own_dot = wanted is :put(_, at) and at == built.corner_of(fixture)
    if is_own_dot or next_gap - gap < 1.0 { continue }
    for slack in slacks.filter(it => it >= gap) {
      expect tap_at(built, fixture, is_repeat, spot, slack) == wanted
    }
  }
}

test "a second tap on the door leaves it be, and one on a dot moves it, even in its own place" {
  (x, y) = each((480, 0), (495, 50))
  built = Layout { ..plank, blocks: [plank_block, Block { x, y, layer: 4 }] }
  expect tap_at(built, :door, true, at_page(485, 34), 80.0) is :select(_)
  expect tap_at(built, :door, true, at_page(x, y), 80.0) == :put(:door, Corner { block: 1 })
}
