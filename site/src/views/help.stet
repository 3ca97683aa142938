// The dialog that says how a shift works, what's scored and what the keys do.
import widgets/dialog
import widgets/shortcuts
import ../rules/verdict { Measure }
import ./commands { commands }
import ./words

pub view Help(on.close) {
  <dialog.Dialog class="help" aria-label="Help" on.close={on.close()}>
    <h2 tabindex="-1" autofocus>"How a shift works"</h2>
    <p>
      "Drag towns between the columns, or select one and use the buttons above its chart. "
      "To call off a drag, let go outside the four columns, or press Escape. "
      "Levels are issued when the hour ends, so you can change your mind until then. "
      "Only a warning counts as notice. Any times on the map are the adviser's estimates of how "
      "long the water takes."
    </p>
    <h3>"The order of the cards"</h3>
    <p>
      "Each column has the town nearest to flooding at the top, in a shift and in its replay. "
      "Flooded towns come first, from the deepest, then any at the line, then any whose gauge is "
      "silent, and then the rest, from the fewest centimeters of room to the most. "
      "Ties go from the hills down, as J and K always do. Cards can't be arranged by hand."
    </p>
    <div class="parts">
      <div>
        <h3>"What's scored"</h3>
        for measure in Measure.all {
          <p><b>"{measure.label}. "</b>{words.definition(measure)}</p>
        }
      </div>
      <div><h3>"Keys"</h3><shortcuts.Sheet commands={commands}/></div>
    </div>
    <button class="primary" on.click={on.close()}>"Back to the river"</button>
  </dialog.Dialog>
}
