// The hour that a shift or a replay is showing.
import ./words

// `children` is the bar or the slider that goes under it.
pub view ClockFace(hour: Int, hours: Int, children: view()) {
  <div class="clock">
    <strong>{words.day_and_time(hour)}</strong>
    <span>"Hour {hour + 1} of {hours}"</span>
    children()
  </div>
}
