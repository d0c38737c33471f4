// A review, and the only ways in which it can change.
import json { Json }
import unicode
import ./lapses { Lapse, settle }
import ./questions { Question, Ruling, Verdict, Verdicts, stands }
import ./trace { Items, Link, Trace }

pub type Review {
  pub title: Text,
  pub readonly trace: Trace,
  pub readonly verdicts: Verdicts,
  // The verdicts that no longer count, oldest first.
  pub readonly lapses: List<Lapse>,
}
  claim every link, verdict in @verdicts { stands(@trace, @verdicts, link, verdict) }
  claim every _, verdict in @verdicts { has_its_reason(verdict.ruling, verdict.reason) }

pub Review is Json

pub table Refusal | message: Str {
  out_of_date     | "This link changed while you were reading it. Please read it again."
  no_reason       | "Say what has to be done. It goes on the rework list."
}

pub fn has_its_reason(ruling: Ruling, reason: Str) -> Bool {
  ruling == :unaffected or not unicode.trim(reason).is_empty()
}

pub fn Review.new(title: Str, items: Items) -> Review {
  Review { title, trace: Trace { before: items, now: items }, verdicts: Map(), lapses: [] }
}

pub fn Review.is_waiting(self, link: Link) -> Bool { questions.is_waiting(@trace, @verdicts, link) }

pub fn Review.ask(self, link: Link) -> Question { questions.ask(@trace, @verdicts, link) }

// Gives the items new wording or links. What they were when the review began is kept.
pub fn Review.revise(edit self, take items: Items) {
  claim @trace.now == old items and identical(@trace.before, old @trace.before)
  claim every link, verdict in @verdicts { (old @verdicts).get(link) == verdict }

  @trace.now = items
  @lapses.append(settle(@trace, edit @verdicts))
}

// `seen` is the question that was on the reviewer's screen, which another tab may have overtaken.
pub fn Review.judge(edit self, seen: Question, ruling: Ruling, reason: Str, at: Moment) {
  spec is_current = old @is_waiting(seen.link) and seen == old @ask(seen.link)
  claim succeeds == (is_current and has_its_reason(ruling, reason))
  claim if fails { identical(self, old self) }
  claim identical(@trace, old @trace)
  claim every link, verdict in @verdicts {
    (old @verdicts).get(link) == verdict
      or verdict == Verdict { question: seen, ruling, reason, at }
  }

  if not @is_waiting(seen.link) or seen != @ask(seen.link) { fail Refusal.out_of_date }
  if not has_its_reason(ruling, reason) { fail Refusal.no_reason }
  @verdicts[seen.link] = Verdict { question: seen, ruling, reason, at }
  @lapses.append(settle(@trace, edit @verdicts))
}

// Takes a verdict back, along with those that rested on it.
pub fn Review.withdraw(edit self, link: Link) {
  claim not @verdicts.has(link) and identical(@trace, old @trace)
  claim every other, verdict in @verdicts { (old @verdicts).get(other) == verdict }

  @lapses.push(Lapse { verdict: @verdicts.get(link) else return, cause: :withdrawn })
  @verdicts.retain((other, _) => other != link)
  @lapses.append(settle(@trace, edit @verdicts))
}

pub fn Review.latest_lapse(self, link: Link) -> Lapse? {
  @lapses.last_where(lapse => lapse.verdict.question.link == link)
}
