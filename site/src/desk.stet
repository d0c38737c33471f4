// The review that's open, which the browser keeps between visits.
import json { Json }
import storage
import widgets/toasts
import ./rules/edits { Others, Row, propose, without }
import ./rules/trace { Link }
import ./rules/questions { Question, Ruling }
import ./rules/review { Refusal, Review, Signature }

data Saved is Json { review: Review? = none }

live saved = storage.slot("review", Saved {}, area: :unsent)

pub live review = @saved.value.review

fn change<E>(make_change: pure fn(edit Review) fails E) fails E {
  @saved.change(it => {
    if edit it.review is some(open) { make_change(edit open) }
  })
}

pub fn open(take next: Review?) { @saved.set(Saved { review: next }) }

pub fn judge(seen: Question, ruling: Ruling, reason: Str) fails Refusal {
  now = Clock.now()
  change(it => it.judge(seen, ruling, reason, now))
}

pub fn withdraw(link: Link) { change(it => it.withdraw(link)) }

// The rows are applied to the newest saved review, so another tab's work isn't lost. Returns false,
// and changes nothing, if they have a problem.
pub fn apply(rows: [Row], others: Others = :keep) -> Bool {
  change(it => {
    proposal = propose(it.trace, rows, others)
    if proposal.problems.first() is some(problem) { fail problem }
    it.revise(proposal.items)
  }) catch problem {
    toasts.show(problem.words(), kind: :error)
    return false
  }

  true
}

pub fn remove(id: Str) { change(it => it.revise(without(it.trace, id))) }

pub fn sign(name: Str) {
  signature = Signature { name, at: Clock.now() }
  change(it => it.sign(signature)) catch refusal { toasts.show(refusal.message, kind: :error) }
}
