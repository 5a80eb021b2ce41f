import ./block { Block }
import ./figure { finished_plank, play }
import ./layout { Corner, Place, plank, plank_block }
import ./levels
import ./run { Stretch, plank_run_of, right_for, solution_run }

// A link that nothing has checked, as someone who altered one could make.
pub fn forged(built: Layout, moves: Run, name: Str = "Plank") -> Text {
  text_of(Parcel { name, layout: built, run: moves })
}

test "a link gives back the name as it was typed, the layout and the run, but no record" {
  course = levels.all[each(0..levels.all.size)]
  var mine = Figure(each("<b>far</b> Ж & 100% #1", " ", "😀".repeat(40)), Layout.of(course))
  play(edit mine, solution_run(course))
  got = read(write(mine))
  expect (got.name, got.layout, got.run) == (mine.name, mine.layout, mine.run)
  expect mine.record is not none and got.record is none
}

test "a figure with no run, or with one that doesn't finish it, has no link" {
  var mine = Figure("Plank", plank)
  expect write(mine) fails Fault.unfinished
  mine.offer(right_for(174))
  expect write(mine) fails Fault.unfinished
}

test "a link that's cut off anywhere can't be read" {
  text = write(finished_plank())
  for size in 0..text.size { expect read(text.first_bytes(size)) fails Fault.unreadable }
}

test "a link's run has to qualify" {
  expect read(forged(plank, plank_run_of(14_400))).run == plank_run_of(14_400)
  expect read(forged(plank, plank_run_of(14_401))) fails Fault.unfinished
  expect read(forged(plank, right_for(174))) fails Fault.unfinished
  expect read(forged(plank, Run {})) fails Fault.unfinished
  with_spark = Layout { ..plank, sparks: [Place { x: 240, y: 300 }] }
  expect read(forged(with_spark, right_for(175))) fails Fault.unfinished
}

test "a link has to keep the limits" {
  moves = right_for(175)
  wide = Layout { ..plank, blocks: [Block { ..plank_block, wide: each(61, 1_000_000_000) }] }
  expect read(forged(wide, moves)) fails Fault.beyond_limit(:too_many_cubes)
  expect read(forged(plank, moves, name: "x".repeat(41))) fails Fault.beyond_limit(:name_length)
  adrift = Layout { ..plank, start: Corner { block: -1 } }
  expect read(forged(adrift, moves)) fails Fault.beyond_limit(:off_rail)
}

test "a flawed figure is refused, even if its run finishes it" {
  built = each(
    Layout { ..plank, sparks: [Place { x: 420, y: 24 }] },
    Layout { ..plank, blocks: [plank_block, Block { x: 80, y: 0, layer: 1 }] },
    Layout { ..plank, door: none },
  )

  expect read(forged(built, right_for(175))) fails Fault.flawed
}

fn is_refused_or_sound(text: Str) -> Bool {
  got = read(text) catch _ { return true }
  var tried = Figure(got.name, got.layout) catch _ { panic("it breaks a limit") }
  play(edit tried, got.run else panic("it has no run"))
  tried.run == got.run
}

test "a link with any byte altered is refused, or else can be finished" (at: u16, byte: u8) {
  var packed = bytes.encode(Parcel { name: "Plank", layout: plank, run: right_for(175) })
  packed[Int(at) % packed.size] = byte
  expect is_refused_or_sound(prefix + codec.base64_url(packed))
}

test "a link with any contents is refused, or else can be finished" (parcel: Parcel, text: Text) {
  expect is_refused_or_sound(text)
  expect is_refused_or_sound(text_of(parcel))
  expect is_refused_or_sound(forged(plank, parcel.run))
}

test "the link that takes the most checking has 60 blocks, and a flip on nearly every tick" {
  set_time_limit(120s)
  cubes = List.filled_by(60, i => Block { x: 160 * (i % 3), y: 0, layer: 0 })
  built = Layout { ..plank, blocks: cubes, door: Corner { block: 2, across: 1 } }
  waiting = List.filled(14_224, Stretch { flips: 1, y: -1, ticks: 1 })
  moves = Run { stretches: waiting + [Stretch { y: -1, ticks: 1 }, Stretch { x: 1, ticks: 175 }] }
  expect read(forged(built, moves)).run == moves and moves.ticks() == 14_400
}
