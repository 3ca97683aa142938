// What the keys do during a shift.
import widgets/shortcuts { Command }
import ../rules/level { Level }
import ./workspace { town_commands }

pub type Action = next_hour | play | select(step: Int) | move(Level) | help

pub const commands: List<Command<Action>> = [
  Command { id: :next_hour, label: "Go to the next hour", keys: "n" },
  Command { id: :play, label: "Play or pause the clock", keys: "p" },
]
  + town_commands(step => Action.select(step))
  + [
    Command { id: :move(:normal), label: "Move it to Normal", keys: "1" },
    Command { id: :move(:watch), label: "Move it to Watch", keys: "2" },
    Command { id: :move(:warning), label: "Move it to Warning", keys: "3" },
    Command { id: :move(:receding), label: "Move it to Receding", keys: "4" },
    Command { id: :help, label: "Show this help", keys: "?" },
  ]
