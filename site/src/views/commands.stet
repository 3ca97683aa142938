// What the keys do during a shift, and the help that lists them.
import widgets/dialog
import widgets/shortcuts { Command }
import ../rules/level { Level }
import ../rules/verdict { Measure }
import ./scorecards { definition }

pub type Action = next_hour | play | select(step: Int) | move(Level) | help

pub const commands: List<Command<Action>> = [
  Command { id: :next_hour, label: "Go to the next hour", keys: "n" },
  Command { id: :play, label: "Play or pause the clock", keys: "p" },
  Command { id: :select(1), label: "Select the next town", keys: "j" },
  Command { id: :select(-1), label: "Select the town before", keys: "k" },
  Command { id: :move(:normal), label: "Move it to Normal", keys: "1" },
  Command { id: :move(:watch), label: "Move it to Watch", keys: "2" },
  Command { id: :move(:warning), label: "Move it to Warning", keys: "3" },
  Command { id: :move(:receding), label: "Move it to Receding", keys: "4" },
  Command { id: :help, label: "Show this help", keys: "?" },
]

pub view Help(on.close) {
  <dialog.Dialog class="help" aria-label="Help" on.close={on.close()}>
    <h2 tabindex="-1" autofocus>"How a shift works"</h2>
    <p>
      "Drag towns between the columns, or select one and use the buttons above its chart. "
      "To call off a drag, let go outside the four columns, or press Escape. "
      "Levels are issued when the hour ends, so you can change your mind until then. "
      "Only a warning counts as notice. Any times on the map are the adviser's estimates of how "
      "long the water takes."
    </p>
    <h3>"The order of the cards"</h3>
    <p>
      "Each column has the town nearest to flooding at the top, in a shift and in its replay. "
      "Flooded towns come first, from the deepest, then any at the line, then any whose gauge is "
      "silent, and then the rest, from the fewest centimeters of room to the most. "
      "Ties go from the hills down, as J and K always do. Cards can't be arranged by hand."
    </p>
    <div class="parts">
      <div>
        <h3>"What's scored"</h3>
        for measure in Measure.all { <p><b>"{measure.label}. "</b>{definition(measure)}</p> }
        <p>
          <b>"Abandoned floods. "</b>
          "Floods that had notice, but then an hour under water without a warning. "
          "The notice still counts, but the headline weighs each like a missed flood."
        </p>
      </div>
      <div><h3>"Keys"</h3><shortcuts.Sheet commands={commands}/></div>
    </div>
    <button class="primary" on.click={on.close()}>"Back to the river"</button>
  </dialog.Dialog>
}
