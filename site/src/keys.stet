// The keyboard. Letters are written into the chosen panel, so no shortcut is a letter.
import widgets/shortcuts { Command }
import ./board_view { focus_cursor }
import ./game { Socket }
import ./pencil { Mark }
import ./workbench

pub type Action = probe | erase | cancel | panel_above | panel_below | place_before | place_after

pub const commands: List<Command<Action>> = [
  Command { id: :panel_above, label: "Panel above", keys: "up" },
  Command { id: :panel_below, label: "Panel below", keys: "down" },
  Command { id: :place_before, label: "Letter before", keys: "left" },
  Command { id: :place_after, label: "Letter after", keys: "right" },
  Command { id: :erase, label: "Erase a letter", keys: "backspace" },
  Command { id: :cancel, label: "Clear the panel, or stop tracing", keys: "escape" },
  Command { id: :probe, label: "Trace a cable, which Enter then picks", keys: "/" },
]

var listener = shortcuts.Listener()

pub fn press(event: KeyEvent) {
  if typed_letter(event) is some(char) {
    workbench.write(Mark { char })
  } else {
    // Someone who types capitals keeps Shift held.
    action = @listener.press(KeyEvent { ..event, shift: false }, commands) else return

    // The press may have closed a dialog or put down the probe, and a repeat would clear the word.
    if action == :cancel and event.repeat { return }
    run(action)
  }

  focus_cursor()
}

fn typed_letter(event: KeyEvent) -> u8? {
  if event.ctrl or event.meta or event.alt or event.key.size != 1 { return none }
  char = event.key.upper_ascii()[0]
  if char is 'A'..='Z' { char } else { none }
}

fn run(action: Action) {
  match action {
    :erase => workbench.erase()
    :cancel => workbench.cancel()
    :probe => {
      workbench.toggle_probe()
      if workbench.is_probing { aim_at_a_socket() }
    }
    :panel_above => workbench.change_panel(-1)
    :panel_below => workbench.change_panel(1)
    :place_before => workbench.change_place(-1)
    :place_after => workbench.change_place(1)
  }
}

// Enter needs a socket to pick. Past the end of a word, that's the one where the next word begins.
fn aim_at_a_socket() {
  if workbench.cursor is none {
    workbench.select(Socket { panel: workbench.pencil.panel, place: 0 })
  }
}
