// Needs work raises a finding on its link. It's read from the record, and so outlasts that verdict.
import ./lapses { Lapse }
import ./questions { Question, Ruling, Verdict, Verdicts, has_ruling }
import ./trace { Link, Trace }

pub table State | label: Str {
  open          | "Open"
  to_check      | "To check"
  done          | "Done"
  not_needed    | "Not needed"
  taken_out     | "Taken out"
}

// `needs_work` has each such verdict, oldest first, and `closing` is any other verdict that stands.
pub data Finding { key link: Link, state: State, needs_work: List<Verdict>, closing: Verdict? }
  where needs_work.size > 0

pub fn Finding.first(self) -> Verdict { @needs_work[0] }

pub fn Finding.latest(self) -> Verdict { @needs_work[@needs_work.size - 1] }

pub fn Finding.verdicts(self) -> List<Verdict> {
  if @closing is some(closing) { @needs_work + [closing] } else { @needs_work }
}

// A Needs work that has lapsed is remembered for its finding, unless she took it back.
fn is_remembered(lapse: Lapse) -> Bool {
  lapse.verdict.ruling == :needs_work and lapse.cause != :withdrawn
}

// The links on which a Needs work is remembered.
pub fn remembered_links(lapses: [Lapse]) -> Set<Link> {
  claim every link: Link { result.has(link) == remembers_link(lapses, link) }

  Set.of(lapses.filter(is_remembered).map(lapse => lapse.verdict.question.link))
}

fn remembered_needs_work(lapses: [Lapse], link: Link) -> List<Verdict> {
  claim every verdict: Verdict {
    result.has(verdict) == remembers_verdict(lapses, link, verdict)
  }

  claim result.is_empty() == not remembers_link(lapses, link)
  claim every i in 0..lapses.size {
    if is_latest(lapses, link, i) { result.last() == lapses[i].verdict }
  }

  lapses
    .filter(lapse => is_remembered(lapse) and lapse.verdict.question.link == link)
    .map(lapse => lapse.verdict)
}

// The one that a waiting link's card shows, if the link has a finding.
pub fn latest_needs_work(lapses: [Lapse], link: Link) -> Verdict? {
  remembered_needs_work(lapses, link).last()
}

// Whether the lower item's wording, or whether it or the link is there, differs between the two.
fn shows_work(then: Question, now: Question) -> Bool {
  then.target.now != now.target.now or (then.state == :dropped) != (now.state == :dropped)
}

// Says what those differences are.
pub fn work_since(then: Question, now: Question) -> Text {
  (source, target) = (now.link.source, now.link.target)
  if not shows_work(then, now) { return "Nothing has changed in {target} since then." }
  if now.target.is_removed() { return "{target} has been removed since then." }
  if then.target.is_removed() { return "{target} is back." }
  var sentences = List<Text>()
  if then.target.now != now.target.now { sentences.push("{target} has been reworded since then.") }
  if then.state != now.state {
    fate = if now.state == :dropped { "has been dropped" } else { "is back" }
    sentences.push("Its link from {source} {fate}.")
  }

  sentences.join(" ")
}

// The one verdict that a card offers beside Needs work.
pub fn passing_ruling(question: Question, latest_needs_work: Verdict?) -> Ruling {
  verdict = latest_needs_work else return :unaffected
  if shows_work(verdict.question, question) { :done } else { :not_needed }
}

// Still needs work keeps the finding's reason, unless she has typed another.
pub fn reason_to_give(ruling: Ruling, typed: Str, latest_needs_work: Verdict?) -> Text {
  if ruling == :needs_work and typed.is_empty() and latest_needs_work is some(verdict) {
    return verdict.reason
  }

  typed
}

pub fn finding_on(trace: Trace, verdicts: Verdicts, lapses: [Lapse], link: Link) -> Finding? {
  spec is_open = has_ruling(verdicts, link, :needs_work)
  claim (result is not none) == (is_open or remembers_link(lapses, link))
  claim if result is some(finding) {
    finding.link == link
      and (finding.state == :open) == is_open
      and (finding.state == :to_check) == (trace.has_link(link) and not verdicts.has(link))
      and (finding.state is (:to_check | :taken_out)) == not verdicts.has(link)
  }

  // It has each Needs work on its link that wasn't taken back, and ends with the latest.
  claim if result is some(finding) {
    every verdict: Verdict {
      finding.needs_work.has(verdict)
        == ((is_open and verdicts[link] == verdict) or remembers_verdict(lapses, link, verdict))
    }
  }

  claim if result is some(finding) and is_open { finding.latest() == verdicts[link] }
  claim every i in 0..lapses.size {
    if result is some(finding) and not is_open and is_latest(lapses, link, i) {
      finding.latest() == lapses[i].verdict
        and (finding.state == :done)
          == (verdicts.has(link)
            and shows_work(lapses[i].verdict.question, verdicts[link].question))
    }
  }

  needs_work = remembered_needs_work(lapses, link)
  standing: read Verdict? = verdicts.get(link)
  if standing is some(verdict) and verdict.ruling == :needs_work {
    return Finding { link, state: :open, needs_work: needs_work + [verdict], closing: none }
  }

  latest = try needs_work.last()
  state: State = match standing {
    some(closing) => if shows_work(latest.question, closing.question) { :done } else { :not_needed }
    none => if trace.has_link(link) { :to_check } else { :taken_out }
  }

  Finding { link, state, needs_work, closing: standing }
}

// The rest of this file is the words in which the claims above are written.

spec fn is_remembered_on(lapse: Lapse, link: Link) -> Bool {
  is_remembered(lapse) and lapse.verdict.question.link == link
}

pub spec fn remembers_link(lapses: [Lapse], link: Link) -> Bool {
  any lapse in lapses { is_remembered_on(lapse, link) }
}

spec fn remembers_verdict(lapses: [Lapse], link: Link, verdict: Verdict) -> Bool {
  any lapse in lapses { is_remembered_on(lapse, link) and lapse.verdict == verdict }
}

spec fn is_latest(lapses: [Lapse], link: Link, at: Int) -> Bool {
  0 <= at < lapses.size
    and is_remembered_on(lapses[at], link)
    and every later in at + 1..lapses.size { not is_remembered_on(lapses[later], link) }
}
