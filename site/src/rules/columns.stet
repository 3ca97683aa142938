// Which towns each of the board's columns has, and in what order.
import ./level { Level }
import ./shift { Shift }
import ./situation { Situation }

// Towns are sorted by this. A silent gauge may be hiding a flood, so it has no room to spare, and
// only gives way to the towns that are known to be at or over their lines.
fn rank(now: Situation, town: Int) -> (Int, Bool) {
  room = now.room(town)
  (room else 0, room is none)
}

// The towns at this level, from the top of their column down.
pub fn column(now: Situation, shift: Shift, level: Level) -> List<Int> {
  now.river.towns().filter(town => shift.level(town) == level).sorted_by(town => rank(now, town))
}
