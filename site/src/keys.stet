// The keyboard shortcuts, and the help that lists them.
import widgets/dialog
import widgets/shortcuts { Command }
import ./queue/cursor
import ./rules/compare { Verdict }
import ./screens

type Action = mark(Verdict) | next_offer | previous_offer | next_room | teach | undo | redo | help

const in_queue: List<Command<Action>> = [
  Command { id: :mark(:equal), label: "Mark it equal", keys: "e" },
  Command { id: :mark(:better), label: "Mark it better", keys: "b" },
  Command { id: :mark(:different), label: "Mark it different", keys: "d" },
  Command { id: :mark(:unclear), label: "Mark it unclear", keys: "u" },
  Command { id: :teach, label: "Teach the first unread word", keys: "t" },
  Command { id: :next_room, label: "Compare with the next room", keys: "r" },
  Command { id: :next_offer, label: "Next offer", keys: "j" },
  Command { id: :previous_offer, label: "Previous offer", keys: "k" },
]

const anywhere: List<Command<Action>> = [
  Command { id: :undo, label: "Undo", keys: "mod+z" },
  Command { id: :redo, label: "Redo", keys: "mod+shift+z" },
  Command { id: :help, label: "This help", keys: "?" },
]

const every_command = in_queue + anywhere

var listener = shortcuts.Listener()
pub var shows_help = false

pub fn show_help() { @shows_help = true }

pub fn press(key: KeyEvent) {
  commands = if screens.current == :queue { every_command } else { anywhere }
  chosen = @listener.press(key, commands) else return
  match chosen {
    // A key that's held down would decide offers that nobody has seen.
    :mark(verdict) => if not key.repeat { cursor.mark(verdict) }
    :next_offer => cursor.step(1)
    :previous_offer => cursor.step(-1)
    :next_room => cursor.next_room()
    :teach => cursor.teach_first_unread()
    :undo => cursor.undo()
    :redo => cursor.redo()
    :help => show_help()
  }
}

pub view Help() {
  <dialog.Dialog class="form-dialog" aria-label="How it works" on.close={@shows_help = false}>
    <form on.submit={@shows_help = false}>
      <h2>"How it works"</h2>
      <p>
        "An offer can be sold as a catalog room only if it states everything that the room "
        "promises, or something better, and every word of it is understood. Click a word to teach "
        "what its supplier means by it. Your work is saved in this browser."
      </p>
      <shortcuts.Sheet commands={every_command}/>
      <footer><button class="primary">"Close"</button></footer>
    </form>
  </dialog.Dialog>
}
