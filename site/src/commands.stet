// What the buttons and the keys can do.
import widgets/shortcuts

// A command that `repeats` goes on for as long as its key is held down.
pub table Command | label: Str                    | keys: shortcuts.Keys | repeats: Bool {
  beam_left       | "Move the beam left"          | "left"               | true
  beam_right      | "Move the beam right"         | "right"              | true
  hold_sun        | "Hold the sun, or let it go"  | "h"                  | false
  skip            | "Skip to night or to morning" | "n"                  | false
  pause           | "Pause, or go on"             | "k"                  | false
  step            | "Run for one second"          | "l"                  | false
  add_gauge       | "Add a gauge, or cancel that" | ""                   | false
  cut_graft       | "Cut a graft, or cancel that" | ""                   | false
  start_over      | "Start over"                  | ""                   | false
}

// These do by the keyboard what the pointer does.
pub table RingKey | label: Str                    | keys: shortcuts.Keys | repeats: Bool {
  up              | "Point up"                    | "w"                  | true
  left            | "Point left"                  | "a"                  | true
  down            | "Point down"                  | "s"                  | true
  right           | "Point right"                 | "d"                  | true
  pinch           | "Pinch a stem, or let it go"  | "p"                  | false
  graft           | "Begin a graft, or tie it on" | "g"                  | false
  cut             | "Cut a graft off"             | "x"                  | false
  gauge           | "Set a gauge on a stem"       | "m"                  | false
  put_away        | "Stop pointing, or cancel"    | "escape"             | false
}

pub type Shortcut = command(Command) | ring(RingKey)

pub fn Shortcut.repeats(self) -> Bool {
  match self {
    :command(command) => command.repeats
    :ring(key) => key.repeats
  }
}

pub fn key_bindings() -> List<shortcuts.Command<Shortcut>> {
  Command.all.map(command => binding(:command(command), command.label, command.keys))
    + RingKey.all.map(key => binding(:ring(key), key.label, key.keys))
}

fn binding(id: Shortcut, label: Str, keys: shortcuts.Keys) -> shortcuts.Command<Shortcut> {
  shortcuts.Command { id, label, keys }
}
