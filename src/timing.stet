// How much of the planner's time limit is left.

// Time runs short with two fifths of the limit to go. A search that would finish in one fifth can
// still do so then, even if it runs at half its usual speed.
pub type TimeLeft = plenty | short | up

pub fn time_left(elapsed: Duration, limit: Duration?) -> TimeLeft {
  claim (result == :up) == (limit is some(allowed) and elapsed >= allowed)

  allowed = limit else return :plenty
  if elapsed >= allowed { return :up }
  if elapsed >= allowed / 5 * 3 { :short } else { :plenty }
}
