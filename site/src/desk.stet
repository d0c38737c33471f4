// The review that's open, which the browser keeps between visits.
import json { Json }
import storage
import ./rules/questions { Question, Ruling }
import ./rules/review { Refusal, Review }

data Saved is Json { review: Review? = none }

live saved = storage.slot("review", Saved {}, area: :unsent)

pub live review = @saved.value.review

fn change<E>(make_change: pure fn(edit Review) fails E) fails E {
  @saved.change(it => {
    if edit it.review is some(open) { make_change(edit open) }
  })
}

pub fn open(take next: Review?) { @saved.set(Saved { review: next }) }

pub fn judge(seen: Question, ruling: Ruling, reason: Str) fails Refusal {
  now = Clock.now()
  change(it => it.judge(seen, ruling, reason, now))
}
