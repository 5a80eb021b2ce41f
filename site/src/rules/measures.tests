import ./changes { changed, parts_of }
import ./layout { plank }

test "setting a measure changes that measure of the part, and no other" {
  cubes = Block { x: 900, y: 7, layer: 3, wide: 3, high: 2, deep: 2 }
  built = Layout {
    blocks: [cubes, Block { ..cubes, x: 0 }],
    start: Corner { block: 0 },
    door: Corner { block: 0 },
    sparks: [Place { x: 5, y: 6 }],
  }

  for part in parts_of(built) {
    for measure in Measure.all {
      before = value_of(built, part, measure)
      change = setting(built, part, measure, (before else 0) + 1)
      expect (change is none) == (before is none)
      after = changed(built, change else continue)
      expect Measure.all.filter(it => value_of(after, part, it) != value_of(built, part, it))
        == [measure]
      expect value_of(after, part, measure) == before.map(it => it + 1)
    }
  }
}

test "a door that's given its own block's number stays where it is" {
  expect setting(plank, :fixture(:door), :block, 1) == :put(:door, Corner { block: 0, across: 3 })
}
