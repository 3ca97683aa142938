// What's asked before an attempt is dropped. Each yes only covers the attempts that it's given.
import widgets/dialog
import ../desk
import ../rules/attempts { Attempt, Origin, most_kept, next_to_go }

// Begins another attempt, and only asks first if one has to be dropped for it.
pub action begin(seen: List<Attempt>, origin: Origin?) {
  skip if running

  number = next_to_go(seen) else return desk.begin(seen, origin)
  if await dialog.confirm(
    "Drop attempt {number}?",
    detail: "Only {most_kept} attempts are kept. It will be dropped at once, to make room for the new one.",
    accept: "Drop it and begin",
    decline: "Keep it",
    is_destructive: true,
  ) {
    desk.make_room_and_begin(seen, origin)
  }
}

pub action leave_shift(attempt: Attempt) {
  skip if running

  kept = if attempt.has_hindsight() { " Your finished attempts will be kept." } else { "" }
  if await dialog.confirm(
    "Leave this shift?",
    detail: "It won't be scored, and your calls so far will be lost.{kept}",
    accept: "Leave",
    decline: "Stay",
    is_destructive: true,
  ) {
    desk.leave(attempt)
  }
}

pub action leave_river(seen: List<Attempt>) {
  skip if running

  if await dialog.confirm(
    "Leave this debrief?",
    detail: "None of your attempts at this river will be kept.",
    accept: "Leave",
    decline: "Stay",
    is_destructive: true,
  ) {
    desk.drop_all(seen)
  }
}

// A question would otherwise stay up after another tab had changed the attempts that it's about.
pub fn withdraw() {
  begin.stop()
  leave_shift.stop()
  leave_river.stop()
}
