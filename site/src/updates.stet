// Every change that the page makes to the open review. One that the rules refuse fails, and its
// caller tells her why.
import ./desk
import ./other_tab
import ./rules/edits { Others, Problem, Row }
import ./rules/questions { Question, Ruling, Verdict }
import ./rules/review { Refusal, Review, Signature }
import ./rules/trace { Link }
import ./undo_steps { Direction }

// A change is called off when she chooses to keep another tab's work instead.
pub type Result = made | called_off

// The change is made to the newest saved review, so another tab's work isn't lost.
fn change<E>(make_change: pure fn(edit Review) fails E) -> Result fails E {
  if not await other_tab.may_save() { return :called_off }
  before = desk.newest()
  var next = copy before
  if edit next is some(open) { make_change(edit open) }
  is_different = before != next
  desk.save(next)
  if is_different { undo_steps.record(before) }
  :made
}

pub fn judge(seen: Question, latest_needs_work: Verdict?, ruling: Ruling, reason: Str) -> Result
    fails Refusal {
  now = Clock.now()
  await change(it => it.judge(seen, ruling, reason, now, latest_needs_work))
}

pub fn pass_all(source: Str, seen: [Question], reason: Str) -> Result fails Refusal {
  now = Clock.now()
  await change(it => it.pass_all(source, seen, reason, now))
}

pub fn withdraw(link: Link) { _ = await change(it => it.withdraw(link)) }

pub fn apply(rows: [Row], others: Others = :keep) -> Result fails Problem {
  await change(it => it.apply(rows, others))
}

pub fn remove(id: Str) -> Result { await change(it => it.remove(id)) }

pub fn sign(seen: Review, name: Str) fails Refusal {
  signature = Signature { name, at: Clock.now() }
  _ = await change(it => it.sign(seen, signature))
}

// Undo or Redo.
pub fn step(direction: Direction) {
  if not undo_steps.can_step(direction) or not await other_tab.may_save() { return }
  var review = desk.newest()
  if undo_steps.step(direction, edit review) { desk.save(review) }
}

pub fn open(take next: Review) {
  if not await other_tab.may_save() { return }
  desk.save(next)
  undo_steps.forget()
}

pub fn erase() {
  if not await other_tab.may_save() { return }
  desk.erase()
  undo_steps.forget()
}
