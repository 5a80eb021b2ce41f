// One of the player's own figures, with its run and its record.
import json { Json }
import ./attempt { Attempt }
import ./changes { Change, changed }
import ./flaws { flaws_of, is_flawless }
import ./layout { Layout, Refusal }
import ./level { Level }
import ./record { Record }
import ./run { Run, is_complete }

const longest_name = 40

pub type Figure {
  pub readonly name: Text,
  pub readonly layout: Layout,
  pub readonly run: Run? = none,
  pub readonly record: Record? = none,
}
  claim 1 <= @name.char_count() <= 40 and @layout.keeps_limits()

pub Figure is Json

pub fn Figure.new(name: Str, take built: Layout) -> Figure {
  claim succeeds == (1 <= name.char_count() <= 40 and built.keeps_limits())
  claim if succeeds { result == Figure { name, layout: built } }

  check_name(name)
  if built.broken_limit() is some(refusal) { fail refusal }
  Figure { name, layout: built }
}

fn check_name(name: Str) {
  if not (1 <= name.char_count() <= longest_name) { fail Refusal.name_length }
}

pub fn name_of_copy(original: Str) -> Text {
  var name = ""
  for character in "Copy of {original}".chars {
    if name.char_count() < longest_name { name.push_char(character) }
  }

  name
}

// This is none if the figure has a flaw.
pub fn Figure.playable(self) -> Level? {
  claim (result is not none) == is_flawless(@layout)
  claim result == if is_flawless(@layout) { @layout.level(@name) } else { none }

  if flaws_of(@layout).is_empty() { @layout.level(@name) } else { none }
}

pub fn Figure.rename(edit self, name: Str) {
  claim succeeds == (1 <= name.char_count() <= 40)
  claim self == if fails { old self } else { Figure { ..old self, name } }

  check_name(name)
  @name = name
}

pub fn Figure.change(edit self, change: Change) {
  claim @name == old @name
  claim if fails or @layout == old @layout { self == old self }
  claim if @layout != old @layout { @run is none and @record is none }

  built = changed(@layout, change)
  if built != @layout { self = Figure { name: @name, layout: built } }
}

// Takes in an attempt of the player's own, and the run that it was made by. It counts for nothing
// if the figure has been changed since it began, as another tab could do.
pub fn Figure.finish(edit self, played: Attempt, latest: Run) {
  spec counts = played.is_finished and (old @layout).level(played.level.name) == played.level
  claim @name == old @name and @layout == old @layout
  claim if not counts { self == old self }
  claim if counts { @record is some(best) and best.ticks <= played.ticks }
  claim @run
    == if counts and played.sparks_left.size == 0 and played.ticks <= 14_400 {
      faster(old @run, latest)
    } else {
      old @run
    }

  if not played.is_finished or @layout.level(played.level.name) != played.level { return }
  @record = Record { ticks: played.ticks, sparks: played.sparks_found() }.merged(@record)
  if is_complete(played) { @run = faster(@run, latest) }
}

// A tie keeps the earlier run.
fn faster(earlier: Run?, later: Run) -> Run {
  claim result == if earlier is some(kept) and kept.ticks() <= later.ticks() { kept } else { later }

  kept = earlier else return later
  if later.ticks() < kept.ticks() { later } else { kept }
}

// Takes in someone else's run, which is never the player's record.
pub fn Figure.offer(edit self, offered: Run) {
  claim self == Figure { ..old self, run: faster(old @run, offered) }

  @run = faster(@run, offered)
}

// Whether the two have one name, and play as one level.
pub fn Figure.is_like(self, other: Figure) -> Bool {
  @name == other.name and @layout.level(@name) == other.layout.level(@name)
}

// Becomes another version of itself. If only the name differs, it keeps its own run and record,
// which may be newer than that version's.
pub fn Figure.go_to(edit self, take version: Figure) {
  claim @name == version.name and @layout == version.layout
  claim if @layout == old @layout { @run == old @run and @record == old @record }
  claim if @layout != old @layout { self == version }

  if version.layout == @layout { @name = version.name } else { self = version }
}
