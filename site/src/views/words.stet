// Wording that several views share.
import ../game { Choice }
import ../rules/attempt { ticks_per_second }

pub fn time_text(ticks: Int) -> Text { "{(F64(ticks) / F64(ticks_per_second)).to_fixed(1)} s" }

// Only the eight have numbers.
pub fn caption(choice: Choice, name: Str) -> Text {
  if choice is :given(index) { "Fig. {index + 1}. {name}" } else { name }
}
