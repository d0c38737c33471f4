// The keyboard shortcuts.
import widgets/dialog
import widgets/shortcuts { Command }
import ../agenda
import ../desk
import ../place
import ../rules/questions { Ruling }

type Action = judge(Ruling) | undo | redo | help

// A verdict takes a chord. With a plain letter, a reason that was typed outside its field would
// rule on links that she hadn't read.
const commands: List<Command<Action>> = [
  Command { id: :judge(:unaffected), label: "Unaffected", keys: "mod+." },
  Command { id: :judge(:needs_work), label: "Needs work", keys: "mod+enter" },
  Command { id: :undo, label: "Undo", keys: "mod+z" },
  Command { id: :redo, label: "Redo", keys: "mod+shift+z" },
  Command { id: :help, label: "Show these keys", keys: "?" },
]

var listener = shortcuts.Listener()

pub fn press(key: KeyEvent) {
  if desk.review is none { return }
  match @listener.press(key, commands) else return {
    :judge(ruling) => if not key.repeat { judge(ruling) }
    :undo => desk.step_back()
    :redo => desk.step_forward()
    :help => place.open(:keys)
  }
}

fn judge(ruling: Ruling) {
  if place.screen != :queue { return }
  seen = (desk.review else return).ask(agenda.current else return)
  _ = agenda.judge(seen, ruling)
  Window.focus(if agenda.current is none { "question" } else { "reason" })
}

pub view VerdictKeys() {
  <p class="muted wide-only keys">
    for command in commands[..2] key command.label {
      <span><shortcuts.KeyCaps keys={command.keys}/>" {command.label}"</span>
    }
  </p>
}

pub view KeySheet() {
  <dialog.Dialog aria-labelledby="keys" on.close={place.close()}>
    <h2 id="keys">"Keyboard shortcuts"</h2>
    <shortcuts.Sheet commands={commands}/>
    <footer><button on.click={place.close()}>"Close"</button></footer>
  </dialog.Dialog>
}
