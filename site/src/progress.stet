// What's kept in the browser between visits.
import json { Json }
import storage
import ./rules/attempt { Attempt }
import ./rules/level { Level }
import ./rules/levels
import ./rules/record { Record }

// Records go by the level's name, so that levels can be added or reordered.
data Progress { records: Map<Text, Record> = Map() }
Progress is Json

live saved = storage.slot("progress", Progress {})

pub fn best_at(course: Level) -> Record? { @saved.value.records.get(course.name) }

pub fn first_unfinished() -> Int {
  levels.all.find_where(course => best_at(course) is none) else 0
}

pub fn save(played: Attempt) {
  name = played.level.name
  latest = Record { ticks: played.ticks, sparks: played.sparks_found() }
  @saved.change(it => it.records[name] = latest.merged(it.records.get(name)))
}
