// A review, and the only ways in which it can change.
import json { Json }
import unicode
import ./edits { Others, Row, propose, without }
import ./findings {
  Finding, finding_on, latest_needs_work, passing_ruling, remembered_links, remembers_link,
}
import ./grounds
import ./lapses { Lapse, is_among, settle }
import ./older_reviews { ReviewV2 }
import ./outcome { Status, is_complete }
import ./questions {
  Question, Ruling, Verdict, Verdicts, has_ruling, is_asked, is_opened_by_change, stands,
}
import ./trace { Id, Items, Link, Trace, keeps_kinds }
import ./trails { every_step_is_true, standing_verdicts_are_well_built }

pub data Signature { name: Text, at: Moment }

// What an earlier version let a review be signed over.
pub type Oversight = lost_link | finding | both

pub type Review {
  pub readonly title: Text,
  pub readonly trace: Trace,
  pub readonly verdicts: Verdicts,
  // The verdicts that no longer count, oldest first.
  pub readonly lapses: List<Lapse>,
  // The links on which a Needs work has lapsed, so that the queue needn't search the record.
  pub readonly remembered: Set<Link>,
  pub readonly signature: Signature? = none,
  // One that was given under an earlier version's rules, and came off as the review was opened.
  // It's kept until the review is signed again, so that the page can say what became of it.
  pub readonly outdated_signature: Signature? = none,
  pub readonly oversight: Oversight? = none,
}
  claim known_links(@lapses) is some(links) and links == @remembered
  claim every link, verdict in @verdicts { stands(@trace, @verdicts, link, verdict) }
  claim every link, _ in @verdicts { is_asked(@trace, @verdicts, @remembered, link) }
  // Otherwise a circle of verdicts could hold one another up.
  claim every link, verdict in @verdicts { not verdict.question.has_step(link) }
  claim every _, verdict in @verdicts { has_its_reason(verdict.ruling, verdict.reason) }
  claim every lapse in @lapses { has_its_reason(lapse.verdict.ruling, lapse.verdict.reason) }
  claim if @signature is not none { is_complete(@trace, @verdicts, @remembered) }
  // A safeguard that could be turned into something else would no longer need a test.
  claim every id, item in @trace.now {
    not @trace.before.has(id) or item.kind == @trace.before[id].kind
  }
  claim every method { keeps_the_record(old self, self) }
  claim every method { identical(@trace.before, old @trace.before) }
  claim every method {
    if @trace.now != old @trace.now { @signature is none }
  }
  claim every method except [judge, pass_all] { @record_size() == old @record_size() }
  // No edit, import or verdict makes a finding disappear.
  claim every method except [withdraw] {
    every link: Link {
      if (old self).has_finding(link) { @has_finding(link) }
    }
  }
  // Those two say for themselves which verdicts they leave standing.
  claim every method except [judge, withdraw] {
    every link, verdict in old @verdicts {
      if verdict.question.is_untouched(old @trace, @trace) { @verdicts.get(link) == verdict }
    }
  }

// A proof knows nothing of a call that might not return, but it can tell from `some` that this did.
fn known_links(lapses: [Lapse]) -> Set<Link>? { remembered_links(lapses) }

pub Review is Json {
  is_saved = true
  version = 3

  fn upgrade(take old: ReviewV2) -> Review { version_2_to_3(old) }
}

// The record is only ever added to, and a verdict that stops standing is added, word for word.
pub spec fn keeps_the_record(was: Review, now: Review) -> Bool {
  was.lapses.size <= now.lapses.size
    and now.lapses[..was.lapses.size] == was.lapses
    and every link, verdict in was.verdicts {
      now.verdicts.get(link) == verdict or is_among(now.lapses[was.lapses.size..], verdict)
    }
}

// The record has a Needs work on this link that wasn't taken back.
pub spec fn Review.has_finding(self, link: Link) -> Bool {
  has_ruling(@verdicts, link, :needs_work) or @remembered.has(link)
}

pub spec fn Review.record_size(self) -> Int { @verdicts.size + @lapses.size }

pub table Refusal | message: Str {
  out_of_date     | "This link changed while you were reading it. Please read it again."
  no_reason       | "Say what has to be done. It goes on the rework list."
  unexplained     | "Say why the work isn't needed. It goes in the report."
  overtaken       | "The review changed while you were reading it. Please read it again."
  incomplete      | "The review can't be signed off until nothing blocks it."
}

pub fn has_its_reason(ruling: Ruling, reason: Str) -> Bool {
  ruling is (:unaffected | :done) or not unicode.trim(reason).is_empty()
}

pub fn Review.new(title: Str, items: Items) -> Review {
  Review {
    title,
    trace: Trace { before: items, now: items },
    verdicts: Map(),
    lapses: [],
    remembered: remembered_links([]),
  }
}

pub fn Review.is_waiting(self, link: Link) -> Bool {
  questions.is_waiting(@trace, @verdicts, @remembered, link)
}

pub fn Review.is_to_check(self, link: Link) -> Bool { @remembered.has(link) and @is_waiting(link) }

// The link's card offers Unaffected, which it doesn't once there's a finding to check.
pub fn Review.is_passable(self, link: Link) -> Bool {
  @is_waiting(link) and not @remembered.has(link)
}

pub fn Review.waiting_links(self) -> List<Link> {
  outcome.waiting_links(@trace, @verdicts, @remembered)
}

pub fn Review.ask(self, link: Link) -> Question { questions.ask(@trace, @verdicts, link) }

pub fn Review.latest_needs_work(self, link: Link) -> Verdict? { latest_needs_work(@lapses, link) }

pub fn Review.needs_work_against(self, id: Str) -> List<Verdict> {
  claim every link, verdict in @verdicts {
    result.has(verdict) == (link.target == id and verdict.ruling == :needs_work)
  }

  claim every verdict in result { @verdicts.get(verdict.question.link) == verdict }

  questions.needs_work_against(@trace, @verdicts, id)
}

pub fn Review.status(self, id: Str) -> Status { outcome.status(@trace, @verdicts, @remembered, id) }

pub fn Review.uncovered_safeguards(self) -> List<Id> {
  outcome.uncovered_safeguards(@trace, @verdicts, @remembered)
}

pub fn Review.is_complete(self) -> Bool { outcome.is_complete(@trace, @verdicts, @remembered) }

pub fn Review.finding(self, link: Link) -> Finding? { finding_on(@trace, @verdicts, @lapses, link) }

// Gives the items new wording or links. What they were when the review began is kept.
pub fn Review.revise(edit self, take items: Items) {
  proved require keeps_kinds(@trace, items)
  claim @trace.now == old items and identical(@trace.before, old @trace.before)
  claim every link, verdict in @verdicts { (old @verdicts).get(link) == verdict }
  claim if old items == old @trace.now { identical(self, old self) }

  if items == @trace.now { return }
  @signature = none
  @trace.now = items
  @lapses.append(settle(@trace, edit @verdicts))
  @remembered = remembered_links(@lapses)
  proof grounds.an_edit_spares_other_cards(old @trace, @trace, old @verdicts, @verdicts)
  proof grounds.standing_links_stay_opened(
    old @trace,
    old @verdicts,
    old @verdicts,
    @trace,
    @verdicts,
  )
  proof grounds.lapsing_keeps_findings(old @verdicts, @verdicts, old @lapses, @lapses)
}

// Takes an edit or an import whole, or else fails with its first problem.
pub fn Review.apply(edit self, rows: [Row], others: Others = :keep) {
  spec proposed = propose(old @trace, rows, others)
  claim succeeds == proposed.problems.is_empty()
  claim if fails { identical(self, old self) } else { @trace.now == proposed.items }

  proposal = propose(@trace, rows, others)
  if proposal.problems.first() is some(problem) { fail problem }
  @revise(proposal.items)
}

pub fn Review.remove(edit self, id: Str) {
  claim @trace.now == without(old @trace, id)

  @revise(without(@trace, id))
}

// `seen` and `latest_needs_work` are the question and the finding that were on the reviewer's
// screen, which another tab may have overtaken.
pub fn Review.judge(
  edit self,
  seen: Question,
  ruling: Ruling,
  reason: Str,
  at: Moment,
  latest_needs_work: Verdict? = none,
) {
  spec is_current = old @is_waiting(seen.link)
    and seen == old @ask(seen.link)
    and latest_needs_work == old @latest_needs_work(seen.link)
  spec is_offered = ruling == :needs_work or ruling == passing_ruling(seen, latest_needs_work)
  claim succeeds == (is_current and is_offered and has_its_reason(ruling, reason))
  claim if fails { identical(self, old self) }
  claim identical(@trace, old @trace)
  claim if succeeds { @record_size() == old @record_size() + 1 }
  claim every link, verdict in @verdicts {
    (old @verdicts).get(link) == verdict
      or verdict == Verdict { question: seen, ruling, reason, at }
  }

  // The verdict is kept, unless its target is above it on its own card, which takes a circle.
  claim if succeeds and (ruling != :needs_work or not seen.comes_through(seen.link.target)) {
    @verdicts.get(seen.link) == Verdict { question: seen, ruling, reason, at }
  }

  // So are the others, apart from those whose cards gain this one as a reason.
  claim every link, verdict in old @verdicts {
    if ruling != :needs_work or not verdict.question.comes_through(seen.link.target) {
      @verdicts.get(link) == verdict
    }
  }

  if not @is_waiting(seen.link) or seen != @ask(seen.link) { fail Refusal.out_of_date }
  if latest_needs_work != @latest_needs_work(seen.link) { fail Refusal.out_of_date }
  if ruling != :needs_work and ruling != passing_ruling(seen, latest_needs_work) {
    fail Refusal.out_of_date
  }

  if not has_its_reason(ruling, reason) {
    fail if ruling == :needs_work { Refusal.no_reason } else { Refusal.unexplained }
  }

  proof standing_verdicts_are_well_built(@trace, @verdicts)
  proof every_step_is_true(@trace, @verdicts, seen)
  @signature = none
  @verdicts[seen.link] = Verdict { question: seen, ruling, reason, at }
  spec changed = @verdicts
  @lapses.append(settle(@trace, edit @verdicts))
  @remembered = remembered_links(@lapses)
  proof grounds.a_verdict_spares_other_cards(@trace, old @verdicts, changed, @verdicts, seen.link)
  proof grounds.standing_links_stay_opened(@trace, old @verdicts, changed, @trace, @verdicts)
  proof grounds.lapsing_keeps_findings(changed, @verdicts, old @lapses, @lapses)
  prove every link in old @remembered { @remembered.has(link) }
  prove every link, _ in changed { is_asked(@trace, old @verdicts, old @remembered, link) }
}

// Rules several links from one item Unaffected. `seen` has the questions that were on the
// reviewer's screen.
pub fn Review.pass_all(edit self, source: Str, seen: [Question], reason: Str, at: Moment) {
  spec is_current = every question in seen {
    question.link.source == source
      and (old self).is_passable(question.link)
      and question == (old self).ask(question.link)
  }

  claim succeeds == (not seen.is_empty() and is_current)
  claim identical(@trace, old @trace) and identical(@lapses, old @lapses)

  // It gives all of its verdicts, or none.
  claim if fails {
    identical(self, old self)
  } else {
    every question in seen {
      @verdicts.get(question.link) == Verdict { question, ruling: :unaffected, reason, at }
    }
  }

  // It replaces no verdict, and judges only the links that she saw, which are all from this item.
  claim every link, verdict in old @verdicts { @verdicts.get(link) == verdict }
  claim every link, _ in @verdicts {
    (old @verdicts).has(link)
      or (link.source == source and any question in seen { question.link == link })
  }

  // The harm would be work that left the rework list with nobody checking it.
  claim every link: Link {
    if (old self).is_to_check(link) { @is_to_check(link) }
  }

  if seen.is_empty() { fail Refusal.overtaken }
  for place, question in seen {
    invariant every done in seen[..place] {
      done.link.source == source and @is_passable(done.link) and done == @ask(done.link)
    }

    // A proof knows nothing of a call that might not return.
    invariant every done in seen[..place] {
      @is_passable(done.link) returns _ and @ask(done.link) returns _
    }

    link = question.link
    if link.source != source or not @is_passable(link) or question != @ask(link) {
      fail Refusal.overtaken
    }
  }

  prove every question in seen { not question.has_step(question.link) } by {
    every_step_is_true(@trace, @verdicts, question)
  }

  @signature = none
  add_passes(edit @verdicts, seen, reason, at)
  spec changed = @verdicts
  @lapses.append(settle(@trace, edit @verdicts))
  proof grounds.passing_spares_every_card(@trace, old @verdicts, changed, @verdicts)
  proof grounds.standing_links_stay_opened(@trace, old @verdicts, changed, @trace, @verdicts)
  prove @verdicts == changed
  prove identical(@lapses, old @lapses)
  prove every link, _ in @verdicts { is_asked(@trace, old @verdicts, @remembered, link) }
}

fn add_passes(edit verdicts: Verdicts, seen: [Question], reason: Str, at: Moment) {
  claim has_passes(old verdicts, verdicts, seen, reason, at)

  for place, question in seen {
    invariant has_passes(old verdicts, verdicts, seen[..place], reason, at)

    verdicts[question.link] = Verdict { question, ruling: :unaffected, reason, at }
  }
}

// Each link that was seen is now ruled Unaffected, and the others are as they were.
spec fn has_passes(
  was: Verdicts,
  now: Verdicts,
  seen: [Question],
  reason: Str,
  at: Moment,
) -> Bool {
  every link: Link {
    if any question in seen { question.link == link } {
      any question in seen {
        question.link == link
          and now.get(link) == Verdict { question, ruling: :unaffected, reason, at }
      }
    } else {
      identical(now.get(link), was.get(link))
    }
  }
}

// Takes a verdict back, along with those that rested on it.
pub fn Review.withdraw(edit self, link: Link) {
  claim if (old @verdicts).has(link) { @signature is none } else { identical(self, old self) }
  claim not @verdicts.has(link) and identical(@trace, old @trace)
  claim every other, verdict in @verdicts { (old @verdicts).get(other) == verdict }
  claim every other, verdict in old @verdicts {
    if other != link and not verdict.question.has_step(link) { @verdicts.get(other) == verdict }
  }

  // Only this link's finding can go, and it does unless it has an earlier Needs work.
  claim @has_finding(link) == (old @remembered).has(link)
  claim every other: Link {
    other == link or @has_finding(other) == (old self).has_finding(other)
  }

  claim if (old @verdicts).get(link) is some(verdict) {
    @lapses.get((old @lapses).size) == Lapse { verdict, cause: :withdrawn }
  }

  @lapses.push(Lapse { verdict: @verdicts.get(link) else return, cause: :withdrawn })
  @signature = none
  prove @verdicts.entry_list().count(entry => entry.key == link) == 1
  @verdicts.retain((other, _) => other != link)
  prove @verdicts.size == (old @verdicts).size - 1
  spec recorded = @lapses
  prove every other: Link {
    remembers_link(recorded, other) == remembers_link(old @lapses, other)
  }

  spec changed = @verdicts
  @lapses.append(settle(@trace, edit @verdicts))
  @remembered = remembered_links(@lapses)
  proof grounds.taking_back_spares_other_cards(@trace, old @verdicts, changed, @verdicts, link)
  proof grounds.standing_links_stay_opened(@trace, old @verdicts, changed, @trace, @verdicts)
  proof grounds.lapsing_keeps_findings(changed, @verdicts, recorded, @lapses)
  prove every other: Link {
    (old @remembered).has(other) == remembers_link(recorded, other)
  }

  prove every other: Link { @remembered.has(other) == remembers_link(@lapses, other) }
  prove every other, _ in @verdicts { is_asked(@trace, @verdicts, @remembered, other) } by {
    prove is_asked(@trace, old @verdicts, old @remembered, other)
    prove is_opened_by_change(@trace, old @verdicts, other)
      == is_opened_by_change(@trace, @verdicts, other)
  }
}

// Completes the review. `seen` is the review as her report showed it, which another tab may have
// overtaken. Any later change takes the signature off again.
pub fn Review.sign(edit self, seen: Review, signature: Signature) {
  claim succeeds == (seen == old self and @is_complete())
  claim if succeeds { @signature == signature } else { identical(self, old self) }
  claim identical(@trace, old @trace) and identical(@verdicts, old @verdicts)
  claim identical(@lapses, old @lapses)

  if seen != self { fail Refusal.overtaken }
  if not @is_complete() { fail Refusal.incomplete }
  @signature = signature
  @outdated_signature = none
  @oversight = none
}

pub fn Review.latest_lapse(self, link: Link) -> Lapse? {
  @lapses.last_where(lapse => lapse.verdict.question.link == link)
}

// The last step by which an older review is opened. The rest is in older_reviews.stet.
fn version_2_to_3(take was: ReviewV2) -> Review {
  claim identical(result.verdicts, old was.verdicts) and identical(result.lapses, old was.lapses)
  claim identical(result.trace, old was.trace) and result.title == old was.title
  claim if old was.signature is none or result.is_complete() {
    result.signature == old was.signature
      and result.outdated_signature == old was.outdated_signature
  } else {
    result.signature is none and result.outdated_signature == old was.signature
  }

  ReviewV2 { title, trace, verdicts, lapses, signature, outdated_signature } = was
  remembered = remembered_links(lapses)
  if signature is not none and not is_complete(trace, verdicts, remembered) {
    return Review {
      title,
      trace,
      verdicts,
      lapses,
      remembered,
      outdated_signature: signature,
      oversight: :finding,
    }
  }

  is_unchecked = remembered.keys().any(link => trace.has_link(link) and not verdicts.has(link))
  oversight: Oversight? = if outdated_signature is none {
    none
  } else if is_unchecked {
    :both
  } else {
    :lost_link
  }

  Review { title, trace, verdicts, lapses, remembered, signature, outdated_signature, oversight }
}
