// What the buttons and the keys can do.
import widgets/shortcuts

// A command that `repeats` goes on for as long as its key is held down.
pub table Command | label: Str                    | keys: shortcuts.Keys | repeats: Bool {
  beam_left       | "Move the beam left"          | "left"               | true
  beam_right      | "Move the beam right"         | "right"              | true
  hold_sun        | "Hold the sun, or let it go"  | "h"                  | false
  skip            | "Skip to night or to morning" | "n"                  | false
  start_over      | "Start over"                  | ""                   | false
}

pub fn key_bindings() -> List<shortcuts.Command<Command>> {
  Command.all.map(id => shortcuts.Command { id, label: id.label, keys: id.keys })
}
