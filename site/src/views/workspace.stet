// The map and the duty log, laid out with a chart and a board, as a shift and its replay have them.
import widgets/shortcuts { Command }
import ../rules/shift { Shift }
import ../rules/situation { Situation }
import ./logbook { Logbook }
import ./map { RiverMap }

// J and K. `select` makes a screen's own action from a step for `town_after`.
pub fn town_commands<Action>(select: fn(Int) -> Action) -> List<Command<Action>> {
  [
    Command { id: select(1), label: "Select the next town", keys: "j" },
    Command { id: select(-1), label: "Select the town before", keys: "k" },
  ]
}

// The town that's `step` places on from the selected station, or the first if that isn't a town.
pub fn town_after(towns: [Int], selected: Int, step: Int) -> Int {
  at = towns.find(selected) else return towns[0]
  towns[(at + step).floor_mod(towns.size)]
}

pub view Workspace(now: Situation, shift: Shift, edit selected: Int, chart: view(), board: view()) {
  <div class="watching">
    <div class="panel map-frame">
      <RiverMap now={now} shift={shift} selected={@selected} on.select={@selected = value}/>
    </div>
    chart()
  </div>
  <div class="deciding">
    board()
    <Logbook now={now} on.select={@selected = value}/>
  </div>
}
