// The figure that's being worked on, and how the player is looking at it.
import extra/gestures { Motion }
import widgets/toasts
import ./drawing/lens
import ./drawing/parts { all_points_of, points_of }
import ./drawing/shot { Extent }
import ./game
import ./pointing
import ./rules/versions { Versions }
import ./rules/block { Block, side }
import ./rules/changes { Change, Part, parts_of }
import ./rules/figure { Figure, name_of_copy }
import ./rules/flaws { flaws_of }
import ./rules/layout { Corner, Fixture, Layout, Place, Refusal, farthest_pixel }
import ./rules/measures { Measure, setting, value_of }
import ./rules/space { Point, Reading }
import ./shelf

// What an empty figure shows, which leaves its first block room to grow.
const first_room = Block { x: 0, y: 0, layer: 0, wide: 3 }.outer_corners()

// The versions outlast a trial run, and are cleared only for another figure.
var id = ""
pub var versions = Versions(fresh("Untitled", Layout {}))
pub var shot = lens.fitted([])
pub var reading = Reading.from_above
var picked: Part? = none

// Why the last thing that the player tried wasn't done. It's shown over the drawing.
pub var refusal: Text? = none

pub live built = pointing.preview else @versions.current.layout
pub live flaws = flaws_of(@built)

pub live selected: Part? = if @picked is some(part) and parts_of(@built).has(part) {
  part
} else {
  none
}

fn fresh(name: Str, blueprint: Layout) -> Figure {
  Figure(name, blueprint) catch _ { panic("a new figure is beyond a limit") }
}

pub fn open_new() { open(shelf.add(fresh("Untitled", Layout {}))) }

pub fn open_copy(name: Str, original: Layout) {
  open(shelf.add(fresh(name_of_copy(name), original)))
}

pub fn open(opened_id: Str) {
  mine = shelf.get(opened_id) else return game.start_afresh()
  if opened_id != @id {
    @id = opened_id
    @versions = Versions(mine)
    @picked = none
    show_all()
  }

  @reading = :from_above
  clear_refusal()
  pointing.let_go()
  game.leave_for_workshop(opened_id)
}

// A trial run, a link or another tab can change the figure too.
task follow_shelf {
  restart on shelf.get(@id)

  if shelf.get(@id) is some(latest) {
    @versions.follow(latest)
  } else if game.is_building {
    toasts.show("That figure has been deleted.")
    game.start_afresh()
  }
}

fn keep() {
  if shelf.get(@id) != @versions.current { shelf.change(@id, it => it = copy @versions.current) }
}

fn revise(make_change: fn(edit Figure) fails Refusal) {
  var revised = @versions.current
  make_change(edit revised)
  @versions.follow(revised)
  keep()
}

pub fn refuse(why: Str) { @refusal = why }

pub fn clear_refusal() { @refusal = none }

task forget_refusal {
  run while @refusal is not none
  restart on @refusal

  await sleep(6s)
  clear_refusal()
}

// A click on Play enters the name too, so the reason for refusing one has to outlast the workshop.
pub fn rename(name: Str) {
  clear_refusal()
  revise(it => it.rename(name)) catch why { toasts.show(why.reason, kind: :warning) }
}

// Returns false if the change is refused.
pub fn change(wanted: Change) -> ignorable Bool {
  revise(it => it.change(wanted)) catch why {
    refuse(why.reason)
    return false
  }

  clear_refusal()
  true
}

// A drag that went past a limit ends with the last change that was allowed, and the refusal stays.
pub fn finish_drag(allowed: Change) {
  revise(it => it.change(allowed)) catch _ { panic("a change that was allowed is refused") }
}

pub fn undo() {
  clear_refusal()
  @versions.undo()
  keep()
}

pub fn redo() {
  clear_refusal()
  @versions.redo()
  keep()
}

pub fn flip() { @reading = @reading.other() }

pub fn show_all() {
  points = all_points_of(@built)
  @shot = lens.fitted(if points.is_empty() { first_room } else { points })
}

pub fn look(motion: Motion, drawing: Extent) { @shot = lens.following(@shot, drawing, motion) }

pub fn zoom(scale: F64) { @shot = lens.zoomed(@shot, scale) }

pub fn show(points: [Point]) { @shot = lens.showing(@shot, points) }

pub fn pick(part: Part?) { @picked = part }

// Picks a part, and brings it into sight.
pub fn select(part: Part?) {
  pick(part)
  if part is some(it) { @shot = lens.keeping_in_sight(@shot, points_of(@built, it)) }
}

fn add(addition: Change, part: Part) {
  if not change(addition) { return }
  @picked = part
  show(points_of(@built, part))
}

// The middle of what's in sight, on a grid that cubes fit, or as near as the limits allow.
fn middle() -> Place {
  most = farthest_pixel / 16
  Place {
    x: 16 * (@shot.center.x / 16.0).round().to_int_clamped(-most, most),
    y: 16 * (-@shot.center.y / 16.0).round().to_int_clamped(-most, most),
  }
}

pub fn add_block() { add(:add_block(new_block()), :block(@built.blocks.size)) }

// The first block is at the origin. A later one goes on from the one that's selected, if it can.
fn new_block() -> Block {
  if @built.blocks.is_empty() { return Block { x: 0, y: 0, layer: 0 } }
  if @selected is :block(index) {
    Block { x, y, layer, wide, .. } = @built.blocks[index]
    if x + side * wide <= farthest_pixel { return Block { x: x + side * wide, y, layer } }
  }

  Block { x: middle().x, y: middle().y, layer: 0 }
}

pub fn add_spark() { add(:add_spark(middle()), :spark(@built.sparks.size)) }

// Selects the start or the door. If there's none, it's first put at the selected block's bottom
// left or right, or else at the first block's or the last's.
pub fn place(fixture: Fixture) {
  if @built.corner_of(fixture) is not none { return select(:fixture(fixture)) }
  index = if @selected is :block(it) {
    it
  } else if fixture == :start {
    0
  } else {
    @built.blocks.size - 1
  }

  across = if fixture == :door and @built.blocks.get(index) is some(cubes) { cubes.wide } else { 0 }
  add(:put(fixture, Corner { block: index, across }), :fixture(fixture))
}

pub fn remove() {
  change(:remove(@selected else return))
  @picked = none
}

pub fn set(measure: Measure, value: Int) {
  part = @selected else return
  if not change(setting(@built, part, measure, value) else return) { return }
  if measure is :wide | :high | :deep { show(points_of(@built, part)) } else { select(part) }
}

pub fn step(measure: Measure, amount: Int) {
  set(measure, (value_of(@built, @selected else return, measure) else return) + amount)
}
