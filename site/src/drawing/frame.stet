// The game's window: how much of the page it shows, and what the heading and the pads cover of it.
// Their sizes come from views/heading.css and views/pads.css, at the usual 16 pixels to a rem.
import ./shot { Extent }

// The window shows at least this much of the page each way.
const least_extent = 720.0

// The strips of the window that the runner keeps out of, for the pads' sake. A wide window has room
// between the pads, and a tall one above them.
pub type PadStrips = absent | at_sides(left: F64, right: F64) | at_bottom(height: F64)

// `heading` is how far down the window that comes. All three are in the page's pixels.
pub data Frame { extent: Extent, heading: F64, pads: PadStrips }

pub fn Frame.of_window(width: Int, height: Int, has_pads: Bool = false) -> Frame {
  shape = F64(max(width, 1)) / F64(max(height, 1))
  shown_height = max(least_extent, least_extent / shape)
  scale = shown_height / F64(max(height, 1))
  Frame {
    extent: Extent { width: shown_height * shape, height: shown_height },
    heading: min(heading_height(width, height) * scale, shown_height / 2.0),
    pads: if has_pads { pad_strips(width, height, scale) } else { :absent },
  }
}

// `.caption` is a line of 21 pixels, under a margin of 0.2rem.
const caption_height = 24.0

// `.showing` is a line of up to 23 pixels, with 0.4rem of margin and as much of padding. It counts
// even while it's hidden, or taking over from Show me would move the picture.
const notice_height = 36.0

// This one isn't from the CSS. It's the room that the camera leaves however small the heading is.
const least_heading_height = 155.0

// The most that the heading covers during a run, in the window's own pixels.
fn heading_height(width: Int, height: Int) -> F64 {
  // `h1` is 1.15 × 3.2vh, and `.heading` has 3vh of padding above and below. Their clamps stop
  // them at 86 pixels in all.
  title_and_padding = 0.1 * F64(min(height, 900))
  below_title = caption_height + notice_height + wrapped_height(width)
  max(least_heading_height, title_and_padding + below_title)
}

// The rows that a narrow window adds. Up to 640 pixels, `.tools` has a row of its own, of 48 with
// its gap. A little wider, the title takes a second line of 30 instead, and on a phone the notice
// also takes one of 23. Where text wraps depends on the font, so all of these numbers are generous.
table wrapped_height(width: Int) -> F64 {
  ..=480 => 75.0
  ..=900 => 60.0
  else   => 0.0
}

fn pad_strips(width: Int, height: Int, scale: F64) -> PadStrips {
  // These are the inset and the gap of `.pads`, and the widths of `.cross` and of each `.pad`.
  shorter = F64(min(width, height))
  (inset, gap, cross, pad) = (16.0, 9.6, min(152.0, 0.38 * shorter), min(80.0, 0.2 * shorter))

  // The direction pad is the tallest.
  if width <= height { return :at_bottom((inset + cross) * scale) }
  :at_sides((inset + cross) * scale, (inset + gap + 2.0 * pad) * scale)
}
