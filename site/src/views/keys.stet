// The keyboard shortcuts.
import widgets/dialog
import widgets/shortcuts { Command }
import ../agenda
import ../desk
import ../place
import ../rules/findings { passing_ruling }
import ../rules/review { Review }
import ../rules/trace { Link }
import ../updates
import ./card { Answer, judge, needs_work_label }

type Action = pass | needs_work | undo | redo | help

// A verdict takes a chord. With a plain letter, a reason that was typed outside its field would
// rule on links that she hadn't read.
const commands: List<Command<Action>> = [
  Command { id: :pass, label: "Unaffected, Done or Not needed", keys: "mod+." },
  Command { id: :needs_work, label: "Needs work, or Still needs work", keys: "mod+enter" },
  Command { id: :undo, label: "Undo", keys: "mod+z" },
  Command { id: :redo, label: "Redo", keys: "mod+shift+z" },
  Command { id: :help, label: "Show these keys", keys: "?" },
]

var listener = shortcuts.Listener()

// This is apart from `press` so that proving when the page saves needn't look into the shortcuts.
fn action_for(key: KeyEvent) -> Action? { @listener.press(key, commands) }

pub fn press(key: KeyEvent) {
  if desk.review is none { return }
  match action_for(key) else return {
    :pass => await answer_card(key, :pass)
    :needs_work => await answer_card(key, :needs_work)
    :undo => await updates.step(:back)
    :redo => await updates.step(:forward)
    :help => place.open(:keys)
  }
}

// A key that's held, or pressed while the card is out of sight, would rule on an unread link.
fn answer_card(key: KeyEvent, answer: Answer) {
  if key.repeat or place.screen != :queue { return }
  (review, link) = (desk.review else return, agenda.current else return)
  await judge(review.ask(link), review.latest_needs_work(link), answer, :key)
}

pub view VerdictKeys(review: Review, link: Link) {
  live latest_needs_work = review.latest_needs_work(link)
  live labels = [
    passing_ruling(review.ask(link), @latest_needs_work).label,
    needs_work_label(@latest_needs_work),
  ]

  <p class="muted wide-only keys">
    for index, command in commands[..2] key command.label {
      <span><shortcuts.KeyCaps keys={command.keys}/>" {@labels[index]}"</span>
    }
  </p>
}

pub view KeySheet() {
  <dialog.Dialog aria-labelledby="keys" on.close={place.close()}>
    <h2 id="keys">"Keyboard shortcuts"</h2>
    <shortcuts.Sheet commands={commands}/>
    <footer><button on.click={place.close()}>"Close"</button></footer>
  </dialog.Dialog>
}
