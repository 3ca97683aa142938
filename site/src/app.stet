// An exercise in which a trainee forecaster warns river towns of floods, beside an adviser.
import widgets/dialog
import ./desk
import ./rules/shift { Shift }
import ./rules/weather { invent_scenario }
import ./views/briefing { Briefing }
import ./views/debrief { Debrief }
import ./views/duty { Duty }

// A shift, finished or not, is only thrown away once the trainee has agreed to that.
claim before desk.leave() { dialog.confirm returned true }
claim before desk.start_again(_) { dialog.confirm returned true }

view Page() {
  live stage = desk.current.map(shift => shift.is_over())

  // The briefing, the shift and the debrief each begin at the top.
  task scroll_up {
    restart on @stage

    await next_draw()
    Window.scroll_to("screen")
  }

  if desk.current is some(shift) {
    <Exercise key={shift.settings} shift={shift}/>
  } else {
    <Briefing/>
  }
}

view Exercise(shift: Shift) {
  live settings = shift.settings
  live scenario = invent_scenario(@settings.river, @settings.weather)

  if shift.is_over() {
    <Debrief scenario={@scenario} shift={shift}/>
  } else {
    <Duty scenario={@scenario} shift={shift}/>
  }
}
