// Wording that several views share.
import ../rules/attempt { ticks_per_second }
import ../rules/levels

pub fn time_text(ticks: Int) -> Text { "{(F64(ticks) / F64(ticks_per_second)).to_fixed(1)} s" }

pub fn caption(level_index: Int) -> Text {
  "Fig. {level_index + 1}. {levels.all[level_index].name}"
}
