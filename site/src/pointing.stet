// What a mouse or a finger does to the parts on the workshop's drawing.
import ./drawing/dragging { Handle, dragged, handles_of }
import ./drawing/pen { Spot }
import ./drawing/picking { is_near, parts_under, tapped }
import ./rules/changes { Change, Part, changed }
import ./rules/layout { Layout }
import ./workshop

// A drag is shown as it goes, and made as one change when it ends. `base` is the layout that it
// began in, and `latest` is the last change on the way that the limits allowed.
data Grip {
  base: Layout,
  part: Part,
  handle: Handle?,
  from: Spot,
  latest: (Change, Layout)? = none,
}

var grip: Grip? = none

// What was under the last tap, so that another on the same things can go to the next of them.
var last_tapped: List<Part> = []

// A drag is void if a key or another tab has changed the figure under it.
live held: Grip? = if @grip?.base == workshop.versions.current.layout { @grip } else { none }
pub live preview: Layout? = @held?.latest.map(it => it.1)

pub live handles: List<Handle> = if workshop.selected is :block(index) {
  handles_of(workshop.built.blocks[index], 0.045 * workshop.shot.extent.width)
} else {
  []
}

// Takes hold of a handle or a part, if there's one there. A selected part comes before others of
// its size.
pub fn press(spot: Spot, slack: F64) {
  base = workshop.versions.current.layout
  if workshop.selected is some(part) and handle_under(part, spot, slack) is some(handle) {
    @grip = Grip { base, part, handle, from: spot }
    return
  }

  under = parts_under(base, workshop.reading, spot, slack)
  top = under.first() else return let_go()
  part =
    under.first_where(it => it == workshop.selected and (it is :block(_)) == (top is :block(_)))
  @grip = Grip { base, part: part else top, handle: none, from: spot }
}

fn handle_under(part: Part, spot: Spot, slack: F64) -> Handle? {
  if is_near(workshop.built, part, spot, 0.0) { return none }
  @handles.first_where(it => it.knob.distance(spot) <= slack)
}

// Returns false if nothing is held.
pub fn drag(spot: Spot, slack: F64) -> Bool {
  now = @held else return @grip is not none
  workshop.pick(now.part)
  change = dragged(now.base, now.part, now.handle, now.from, spot, slack / 2.0) else return true
  after = changed(now.base, change) catch why {
    workshop.refuse(why.reason)
    return true
  }

  workshop.clear_refusal()
  @grip = Grip { ..now, latest: (change, after) }
  true
}

pub fn drop() {
  latest = @held?.latest
  let_go()
  if latest is some((change, _)) { workshop.finish_drag(change) }
}

pub fn let_go() { @grip = none }

pub fn tap(spot: Spot, slack: F64) {
  is_on_handle = @grip?.handle is not none
  let_go()
  if is_on_handle { return }
  under = parts_under(workshop.built, workshop.reading, spot, slack)
  match tapped(workshop.built, workshop.selected, under, under == @last_tapped, spot, slack) {
    :put(fixture, at) => workshop.change(:put(fixture, at))
    :select(part) => {
      workshop.pick(part)
      @last_tapped = under
    }
  }
}
