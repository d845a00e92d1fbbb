// What the buttons and the keys can do.
import widgets/shortcuts

pub table Command | label: Str                    | keys: shortcuts.Keys {
  beam_left       | "Move the beam left"          | "left"
  beam_right      | "Move the beam right"         | "right"
  hold_sun        | "Hold the sun, or let it go"  | "h"
  skip            | "Skip to night or to morning" | "n"
  start_over      | "Start over"                  | ""
}

pub fn key_bindings() -> List<shortcuts.Command<Command>> {
  Command.all.map(id => shortcuts.Command { id, label: id.label, keys: id.keys })
}
