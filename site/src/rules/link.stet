// A figure and its run, as the text that follows the # of a link. Anyone may have altered it.
import bytes { Bytes }
import codec
import ./figure { Figure }
import ./layout { Layout, Refusal }
import ./run { Run }

const prefix = "figure="

data Parcel { name: Text, layout: Layout, run: Run }
Parcel is Bytes

pub type Fault = unreadable | beyond_limit(Refusal) | flawed | unfinished

pub fn Fault.reason(self) -> Text {
  match self {
    :unreadable => "It can't be read. Part of it may be missing."
    :beyond_limit(refusal) => "It breaks a limit. {refusal.reason}"
    :flawed => "Its figure has a flaw."
    :unfinished => "Its run doesn't reach the door with every spark in two minutes."
  }
}

// A figure goes into a link only if it would be accepted from one.
pub fn write(mine: Figure) -> Text {
  parcel = Parcel { name: mine.name, layout: mine.layout, run: mine.run else fail Fault.unfinished }
  _ = unpacked(parcel)
  text_of(parcel)
}

pub fn read(text: Str) -> Figure { unpacked(parcel_in(text) else fail Fault.unreadable) }

fn text_of(parcel: Parcel) -> Text { prefix + codec.base64_url(bytes.encode(parcel)) }

fn parcel_in(text: Str) -> Parcel? {
  packed = try codec.from_base64_exact(try text.strip_prefix(prefix), codec.base64_url_safe)
  bytes.try_decode<Parcel>(packed)
}

// The limits come first, since they bound the work of finding flaws and of playing the run.
fn unpacked(parcel: Parcel) -> Figure {
  var sent = Figure(parcel.name, parcel.layout) catch refusal { fail Fault.beyond_limit(refusal) }
  course = sent.playable() else fail Fault.flawed
  if not parcel.run.qualifies(course) { fail Fault.unfinished }
  sent.offer(parcel.run)
  sent
}
