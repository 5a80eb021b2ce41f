// The changes that a player can make to a layout.
import ./block { Block }
import ./layout { Corner, Fixture, Layout, Place, Refusal }

// One thing in a layout. Blocks and sparks go by their places in its lists.
pub type Part = block(Int) | fixture(Fixture) | spark(Int)

pub type Change =
  | add_block(Block)
  | set_block(Int, Block)
  | add_spark(Place)
  | set_spark(Int, Place)
  | put(Fixture, Corner)
  | remove(Part)

pub fn parts_of(built: Layout) -> List<Part> {
  List.filled_by(built.blocks.size, i => Part.block(i))
    + Fixture.all.filter(it => built.corner_of(it) is not none).map(it => Part.fixture(it))
    + List.filled_by(built.sparks.size, i => Part.spark(i))
}

pub fn changed(before: Layout, change: Change) -> Layout {
  claim if succeeds { result.keeps_limits() }

  // The start and the door keep their corners of a block that moves, or that still has them.
  claim if succeeds and change is :set_block(index, cubes) {
    result.blocks == before.blocks.with_item_at(index, cubes)
      and result.sparks == before.sparks
      and every fixture: Fixture {
        if before.corner_of(fixture) is some(at) and result.has_room(fixture, at) {
          result.corner_of(fixture) == at
        }
      }
  }

  var after = before
  match change {
    :add_block(cubes) => after.blocks.push(cubes)
    :set_block(index, cubes) => after = with_block(before, index, cubes)
    :add_spark(place) => after.sparks.push(place)
    :set_spark(index, place) => after.sparks[index] = place
    :put(:start, at) => after.start = at
    :put(:door, at) => after.door = at
    :remove(:block(index)) => after = with_block(before, index, none)
    :remove(:fixture(:start)) => after.start = none
    :remove(:fixture(:door)) => after.door = none
    :remove(:spark(index)) => _ = after.sparks.remove(index)
  }

  if after.broken_limit() is some(refusal) { fail refusal }
  after
}

// Replaces a block, or removes it, and finds where that leaves the start and the door.
fn with_block(before: Layout, index: Int, cubes: Block?) -> Layout {
  var bare = Layout { blocks: before.blocks, sparks: before.sparks }
  if cubes is some(it) { bare.blocks[index] = it } else { _ = bare.blocks.remove(index) }

  // This comes first, since a block that's far too large has too many corners to search.
  if bare.broken_limit() is some(refusal) { fail refusal }
  Layout {
    ..bare,
    start: carried(:start, before, bare, index),
    door: carried(:door, before, bare, index),
  }
}

// A fixture keeps its corner of its block. If the block has lost that, another may share it.
fn carried(fixture: Fixture, before: Layout, after: Layout, index: Int) -> Corner? {
  at = try before.corner_of(fixture)
  is_removed = after.blocks.size < before.blocks.size
  if is_removed and at.block > index { return Corner { ..at, block: at.block - 1 } }
  if not (is_removed and at.block == index) and after.has_room(fixture, at) { return at }
  after.find_corner(fixture, before.point_at(at))
}
