// The numbers that say where a part is and how large, and the change that sets one of them.
import ./block { Block }
import ./changes { Change, Part }
import ./layout { Corner, Layout, Place }

pub table Measure | label: Str {
  x               | "X"
  y               | "Y"
  layer           | "Layer"
  wide            | "Wide"
  high            | "High"
  deep            | "Deep"
  block           | "Block"
  across          | "Across"
  up              | "Up"
  back            | "Back"
}

// This is none for a measure that the part doesn't have. Blocks are numbered from 1.
pub fn value_of(built: Layout, part: Part, measure: Measure) -> Int? {
  match (part, measure) {
    (:block(index), :x) => built.blocks[index].x
    (:block(index), :y) => built.blocks[index].y
    (:block(index), :layer) => built.blocks[index].layer
    (:block(index), :wide) => built.blocks[index].wide
    (:block(index), :high) => built.blocks[index].high
    (:block(index), :deep) => built.blocks[index].deep
    (:spark(index), :x) => built.sparks[index].x
    (:spark(index), :y) => built.sparks[index].y
    (:fixture(fixture), :block) => (try built.corner_of(fixture)).block + 1
    (:fixture(fixture), :across) => built.corner_of(fixture)?.across
    (:fixture(fixture), :up) => built.corner_of(fixture)?.up
    (:fixture(fixture), :back) => built.corner_of(fixture)?.back
    else => none
  }
}

pub fn setting(built: Layout, part: Part, measure: Measure, value: Int) -> Change? {
  match part {
    :block(index) => :set_block(index, try block_with(built.blocks[index], measure, value))
    :spark(index) => match measure {
      :x => :set_spark(index, Place { ..built.sparks[index], x: value })
      :y => :set_spark(index, Place { ..built.sparks[index], y: value })
      else => none
    }
    :fixture(fixture) => {
      at = try built.corner_of(fixture)
      :put(fixture, match measure {
        :block => if value == at.block + 1 {
          at
        } else {
          Corner { block: try value.checked_sub(1) }
        }
        :across => Corner { ..at, across: value }
        :up => Corner { ..at, up: value }
        :back => Corner { ..at, back: value }
        else => return none
      })
    }
  }
}

fn block_with(cubes: Block, measure: Measure, value: Int) -> Block? {
  match measure {
    :x => Block { ..cubes, x: value }
    :y => Block { ..cubes, y: value }
    :layer => Block { ..cubes, layer: value }
    :wide => Block { ..cubes, wide: value }
    :high => Block { ..cubes, high: value }
    :deep => Block { ..cubes, deep: value }
    else => none
  }
}
