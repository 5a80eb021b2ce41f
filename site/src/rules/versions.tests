import ./block { Block }
import ./figure { finished_plank, play }
import ./layout { plank, plank_block }
import ./run { plank_run_of, right_for }

fn Versions.make(edit self, change: fn(edit Figure)) {
  var latest = @current
  change(edit latest)
  @follow(latest)
}

fn Figure.move_to(edit self, x: Int) {
  @change(:set_block(0, Block { ..plank_block, x })) catch _ { panic("it was refused") }
}

fn Figure.call(edit self, name: Str) {
  @rename(name) catch _ { panic("it was refused") }
}

test "Undo brings back the run and the record, and Redo those that were made after the change" {
  var opened = Versions(finished_plank())
  expect not opened.can_undo() and not opened.can_redo()
  opened.make(it => it.move_to(1))
  opened.make(it => play(edit it, plank_run_of(200)))
  moved = opened.current
  opened.undo()
  expect opened.current == finished_plank() and not opened.can_undo()
  opened.redo()
  expect opened.current == moved and moved.run == plank_run_of(200)
}

test "undoing or redoing a new name keeps a run that was made since" {
  var opened = Versions(Figure("Plank", plank))
  opened.make(it => it.call("Board"))
  opened.make(it => play(edit it, plank_run_of(200)))
  opened.undo()
  expect opened.current.name == "Plank" and opened.current.run == plank_run_of(200)
  opened.make(it => play(edit it, right_for(175)))
  opened.redo()
  expect opened.current.name == "Board" and opened.current.run == right_for(175)
  expect opened.current.record?.ticks == 175
}

test "Undo goes all the way back, however many changes there have been" {
  var opened = Versions(finished_plank())
  for x in 1..=3000 { opened.make(it => it.move_to(x)) }
  for _ in 1..=3000 { opened.undo() }
  expect opened.current == finished_plank() and not opened.can_undo()
}

type Few = Int where 0 <= it <= 2
type Deed = move(Few) | rename(Few) | play(Few) | undo | redo

// The model has a list of versions, and each layout in it has a number that its best time goes by.
test "any changes, trial runs, Undos and Redos agree with a plain model" (deeds: List<Deed>) {
  var opened = Versions(Figure("0", plank))
  var versions: List<(Int, Int, Int)> = [(0, 0, 0)], at = 0, times = Map<Int, Int>()
  for number, deed in deeds {
    (name, x, edition) = versions[at]
    var next = versions[at]
    match deed {
      :move(to) => {
        opened.make(it => it.move_to(to))
        if to != x { next = (name, to, number + 1) }
      }
      :rename(to) => {
        opened.make(it => it.call("{to}"))
        next = (to, x, edition)
      }
      :play(delay) => {
        opened.make(it => play(edit it, plank_run_of(u32(176 + delay))))
        times[edition] = min(times.get(edition) else 999, 176 + delay)
      }
      :undo => {
        opened.undo()
        at = max(0, at - 1)
        next = versions[at]
      }
      :redo => {
        opened.redo()
        at = min(versions.size - 1, at + 1)
        next = versions[at]
      }
    }

    if next != versions[at] {
      at += 1
      versions.truncate(at)
      versions.push(next)
    }

    now = opened.current
    expect (now.name, now.layout.blocks[0].x) == ("{next.0}", next.1)
    expect now.record?.ticks == times.get(next.2) and now.run?.ticks() == times.get(next.2)
    expect (opened.can_undo(), opened.can_redo()) == (at > 0, at < versions.size - 1)
  }
}
