// An exercise in which a trainee forecaster warns river towns of floods, beside an adviser.
import widgets/dialog
import ./desk
import ./rules/attempts { Attempts }
import ./rules/shift { Settings }
import ./rules/weather { invent_scenario }
import ./views/briefing { Briefing }
import ./views/debrief { Debrief }
import ./views/duty { Duty }
import ./views/questions

// An attempt, finished or not, is only thrown away once the trainee has agreed to that.
claim before desk.leave(_) { dialog.confirm returned true }
claim before desk.make_room_and_begin(_, _) { dialog.confirm returned true }
claim before desk.drop_all(_) { dialog.confirm returned true }

view Page() {
  live latest = desk.attempts.latest()
  live stage = @latest.map(attempt => (attempt.number, attempt.origin, attempt.shift.is_over()))

  // The briefing, the shift and the debrief each begin at the top.
  task begin_screen {
    restart on @stage

    await next_draw()
    Window.scroll_to("screen")
  }

  task withdraw_questions {
    restart on desk.attempts

    questions.withdraw()
  }

  if @latest?.shift.settings is some(settings) {
    <Exercise key={settings} settings={settings} attempts={desk.attempts}/>
  } else {
    <Briefing/>
  }
}

view Exercise(settings: Settings, attempts: Attempts) {
  live scenario = invent_scenario(settings.river, settings.weather)
  live number = attempts.latest()?.number

  // A new `key` gives a screen fresh state, even in a tab that never saw the screens in between.
  if attempts.unfinished is some(attempt) {
    <Duty key={(@number, attempt.origin)} scenario={@scenario} attempt={attempt}/>
  } else {
    <Debrief key={@number} scenario={@scenario} finished={attempts.finished}/>
  }
}
