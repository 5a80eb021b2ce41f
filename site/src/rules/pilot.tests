import ./attempt { ticks_per_second }
import ./level { Level }

// Follows a level's solution until something holds, for at most a minute.
pub fn piloted_until(course: Level, is_done: fn(Attempt) -> Bool) -> Attempt {
  var played = Attempt(course), cues = copy course.solution
  for _ in 0..60 * ticks_per_second {
    if is_done(played) { break }
    push = follow(edit cues, edit played)
    _ = played.tick(push)
  }

  played
}
