// The player's own figures, as they're kept in the browser. Each is saved by itself, under an id,
// so nothing that's done to one can reach another.
import page
import storage
import ./rules/figure { Figure }

live saved = storage.records<Figure>("figures")

// An id begins with a count, so these are in the order that they were added.
pub live ids = @saved.all.keys().sorted()

pub live is_loading = @saved.is_loading
pub live has_failed = @saved.has_failed or @saved.is_unavailable

pub fn get(id: Str) -> Figure? { @saved.all.get(id) }

pub fn add(take mine: Figure) -> Text {
  latest = @ids.last()?.cut('-').0.to_int() else 0
  id = "{(latest + 1).zero_pad(9)}-{page.uuid()}"
  @saved.set(id, mine)
  id
}

// Does nothing if the figure has been deleted.
pub fn change(id: Str, make_change: fn(edit Figure)) { @saved.change(id, make_change) }

pub fn remove(id: Str) { @saved.remove(id) }
