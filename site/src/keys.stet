import widgets/shortcuts { Command }
import ./playhead
import ./workbench

type Action = next_phase | previous_phase | next_sprite | previous_sprite | play | undo | redo

const commands: List<Command<Action>> = [
  Command { id: Action.next_phase, label: "Forward one phase", keys: "right" },
  Command { id: Action.previous_phase, label: "Back one phase", keys: "left" },
  Command { id: Action.next_sprite, label: "Forward one sprite", keys: "shift+right" },
  Command { id: Action.previous_sprite, label: "Back one sprite", keys: "shift+left" },
  Command { id: Action.play, label: "Play or pause", keys: "p" },
  Command { id: Action.undo, label: "Undo a change", keys: "mod+z" },
  Command { id: Action.redo, label: "Redo a change", keys: "mod+shift+z" },
]

var listener = shortcuts.Listener()

pub fn press(key: KeyEvent) {
  chosen = @listener.press(key, commands) else return
  match chosen {
    :next_phase => playhead.next_phase()
    :previous_phase => playhead.previous_phase()
    :next_sprite => playhead.go_to(playhead.index + 1, phase: playhead.phase)
    :previous_sprite => playhead.go_to(playhead.index - 1, phase: playhead.phase)
    :play => playhead.play_or_pause()
    :undo => workbench.undo()
    :redo => workbench.redo()
  }
}

pub view KeyHelp() {
  <section aria-labelledby="keys-title" class="wide-only">
    <h2 id="keys-title">"Keys"</h2>
    <p class="muted">
      "A field, the slider or a row of tabs keeps its own keys while it has the focus."
    </p>
    <shortcuts.Sheet commands={commands}/>
  </section>
}
