import ../rules/block { Block }
import ../rules/crossing { barred_step, find_crossing }
import ../rules/levels

test "at every crossing, the beam that blocks is painted red and on top, and no other is" {
  var beams = levels.all[each(0..levels.all.size)].beams()
  if each(false, true) { beams = beams.map(beam => beam.flipped()) }
  sheets = stack(beams)
  expect sheets.sum(sheet => sheet.beams.size) == beams.size
  for own_order, own_sheet in sheets {
    for other_order, other_sheet in sheets {
      for own in own_sheet.beams {
        for other in other_sheet.beams {
          found = find_crossing(own, other) else continue
          if own.at(found.own_step) == other.at(found.other_step) { continue }
          blocks = barred_step(own, other) is not none
          expect blocks == (other_order > own_order)
          tone = other_sheet.tone(own.at(found.own_step).depth)
          expect tone == if blocks { :in_front } else { :behind }
        }
      }
    }
  }
}

test "a cube's near square breaks the two lines that pass behind it, and nothing else is broken" {
  beams = Block { x: 0, y: 0, layer: 0 }.beams()
  gaps = stack(beams).map(sheet => sheet.gap_path(beams))
  expect gaps == ["", "", "M51.5 -160L76.5 -160M160 -35.5L160 -60.5"]
}
