// The best that the player has done at a level.
import json { Json }

pub data Record { ticks: Size, sparks: Size }
Record is Json

// The time and the sparks are kept apart, so they may come from different runs.
pub fn Record.merged(self, earlier: Record?) -> Record {
  claim result.ticks <= @ticks and result.sparks >= @sparks
  claim if earlier is some(best) { result.ticks <= best.ticks and result.sparks >= best.sparks }
  claim result.ticks == @ticks or result.ticks == earlier?.ticks
  claim result.sparks == @sparks or result.sparks == earlier?.sparks

  before = earlier else return self
  Record { ticks: min(@ticks, before.ticks), sparks: max(@sparks, before.sparks) }
}
