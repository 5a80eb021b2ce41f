// A figure and its run, as the text that follows the # of a link. Anyone may have altered it.
import bytes { Bytes }
import codec
import ./figure { Figure }
import ./flaws { is_flawless }
import ./layout { Layout, Refusal }
import ./run { Run, replayed, takes_every_spark }

const prefix = "figure="

data Parcel { name: Text, layout: Layout, run: Run }
Parcel is Bytes

pub type Fault = unreadable | beyond_limit(Refusal) | flawed | unfinished

pub fn Fault.reason(self) -> Text {
  match self {
    :unreadable => "It can't be read. Part of it may be missing."
    :beyond_limit(refusal) => "It breaks a limit. {refusal.reason}"
    :flawed => "Its figure has a flaw."
    :unfinished => "Its run doesn't reach the door with every spark in two minutes."
  }
}

// The figure has no flaw, and its Show me reaches the door with every spark within two minutes.
pub spec fn is_sound(mine: Figure) -> Bool {
  is_flawless(mine.layout)
    and mine.layout.level(mine.name) is some(course)
    and mine.run is some(moves)
    and moves.ticks() <= 14_400
    and takes_every_spark(replayed(course, moves.inputs()), moves.ticks())
}

// A figure goes into a link only if it would be accepted from one.
pub fn write(mine: Figure) -> Text {
  claim succeeds == is_sound(mine)
  claim if succeeds {
    read(result) returns got
      and got.name == mine.name
      and got.layout == mine.layout
      and got.run == mine.run
  }

  parcel = Parcel { name: mine.name, layout: mine.layout, run: mine.run else fail Fault.unfinished }
  _ = unpacked(parcel)
  text_of(parcel)
}

pub fn read(text: Str) -> Figure {
  claim if succeeds { is_sound(result) and result.record is none }

  unpacked(parcel_in(text) else fail Fault.unreadable)
}

fn text_of(parcel: Parcel) -> Text {
  claim parcel_in(result) == parcel

  prefix + codec.base64_url(bytes.encode(parcel))
}

fn parcel_in(text: Str) -> Parcel? {
  packed = try codec.from_base64_exact(try text.strip_prefix(prefix), codec.base64_url_safe)
  bytes.try_decode<Parcel>(packed)
}

// The limits come first, since they bound the work of finding flaws and of playing the run.
fn unpacked(parcel: Parcel) -> Figure {
  var sent = Figure(parcel.name, parcel.layout) catch refusal { fail Fault.beyond_limit(refusal) }
  course = sent.playable() else fail Fault.flawed
  if not parcel.run.qualifies(course) { fail Fault.unfinished }
  sent.offer(parcel.run)
  sent
}
