// Needs work raises a finding on its link. It's read from the record, and so outlasts that verdict.
import ./lapses { Lapse }
import ./questions { Question, Ruling, Verdict, Verdicts, has_ruling }
import ./trace { Link, Trace }

pub table State | label: Str {
  open          | "Open"
  to_check      | "To check"
  done          | "Done"
  not_needed    | "Not needed"
  taken_out     | "Taken out"
}

// `raised` has each Needs work, oldest first, and `closing` is any other verdict that stands.
pub data Finding { key link: Link, state: State, raised: List<Verdict>, closing: Verdict? }
  where raised.size > 0

pub fn Finding.first(self) -> Verdict { @raised[0] }

pub fn Finding.latest(self) -> Verdict { @raised[@raised.size - 1] }

pub fn Finding.verdicts(self) -> List<Verdict> {
  if @closing is some(closing) { @raised + [closing] } else { @raised }
}

// A Needs work that she took back is no part of a finding.
fn keeps_finding(lapse: Lapse) -> Bool {
  lapse.verdict.ruling == :needs_work and lapse.cause != :withdrawn
}

// The links whose findings have outlasted a Needs work.
pub fn remembered_links(lapses: [Lapse]) -> Set<Link> {
  claim every link: Link { result.has(link) == has_lapsed_flag(lapses, link) }

  Set.of(lapses.filter(keeps_finding).map(lapse => lapse.verdict.question.link))
}

fn lapsed_flags(lapses: [Lapse], link: Link) -> List<Verdict> {
  claim every verdict: Verdict { result.has(verdict) == has_lapsed(lapses, link, verdict) }

  claim result.is_empty() == not has_lapsed_flag(lapses, link)
  claim every i in 0..lapses.size {
    if is_latest(lapses, link, i) { result.last() == lapses[i].verdict }
  }

  lapses
    .filter(lapse => keeps_finding(lapse) and lapse.verdict.question.link == link)
    .map(lapse => lapse.verdict)
}

// The Needs work that a waiting link's card recalls.
pub fn latest_flag(lapses: [Lapse], link: Link) -> Verdict? { lapsed_flags(lapses, link).last() }

// Whether the lower item's wording, or whether it or the link is there, differs between the two.
fn shows_work(then: Question, now: Question) -> Bool {
  then.target.now != now.target.now or (then.state == :dropped) != (now.state == :dropped)
}

// Says what those differences are.
pub fn work_since(then: Question, now: Question) -> Text {
  (source, target) = (now.link.source, now.link.target)
  if not shows_work(then, now) { return "Nothing has changed in {target} since then." }
  if now.target.is_removed() { return "{target} has been removed since then." }
  if then.target.is_removed() { return "{target} is back." }
  var sentences = List<Text>()
  if then.target.now != now.target.now { sentences.push("{target} has been reworded since then.") }
  if then.state != now.state {
    fate = if now.state == :dropped { "has been dropped" } else { "is back" }
    sentences.push("Its link from {source} {fate}.")
  }

  sentences.join(" ")
}

// The one verdict that a card offers beside Needs work.
pub fn passing_ruling(question: Question, recalled: Verdict?) -> Ruling {
  flag = recalled else return :unaffected
  if shows_work(flag.question, question) { :done } else { :not_needed }
}

// Still needs work keeps the finding's reason, unless she has typed another.
pub fn reason_to_give(ruling: Ruling, typed: Str, recalled: Verdict?) -> Text {
  if ruling == :needs_work and typed.is_empty() and recalled is some(flag) { return flag.reason }
  typed
}

pub fn finding_on(trace: Trace, verdicts: Verdicts, lapses: [Lapse], link: Link) -> Finding? {
  spec is_flagged = has_ruling(verdicts, link, :needs_work)
  claim (result is not none) == (is_flagged or has_lapsed_flag(lapses, link))
  claim if result is some(finding) {
    finding.link == link
      and (finding.state == :open) == is_flagged
      and (finding.state == :to_check) == (trace.has_link(link) and not verdicts.has(link))
      and (finding.state is (:to_check | :taken_out)) == not verdicts.has(link)
  }

  // It has each Needs work on its link that wasn't taken back, and ends with the latest.
  claim if result is some(finding) {
    every verdict: Verdict {
      finding.raised.has(verdict)
        == ((is_flagged and verdicts[link] == verdict) or has_lapsed(lapses, link, verdict))
    }
  }

  claim if result is some(finding) and is_flagged { finding.latest() == verdicts[link] }
  claim every i in 0..lapses.size {
    if result is some(finding) and not is_flagged and is_latest(lapses, link, i) {
      finding.latest() == lapses[i].verdict
        and (finding.state == :done)
          == (verdicts.has(link)
            and shows_work(lapses[i].verdict.question, verdicts[link].question))
    }
  }

  raised = lapsed_flags(lapses, link)
  standing: read Verdict? = verdicts.get(link)
  if standing is some(flag) and flag.ruling == :needs_work {
    return Finding { link, state: :open, raised: raised + [flag], closing: none }
  }

  latest = try raised.last()
  state: State = match standing {
    some(closing) => if shows_work(latest.question, closing.question) { :done } else { :not_needed }
    none => if trace.has_link(link) { :to_check } else { :taken_out }
  }

  Finding { link, state, raised, closing: standing }
}

// The rest of this file is the words in which the claims above are written.

spec fn is_part(lapse: Lapse, link: Link) -> Bool {
  keeps_finding(lapse) and lapse.verdict.question.link == link
}

pub spec fn has_lapsed_flag(lapses: [Lapse], link: Link) -> Bool {
  any lapse in lapses { is_part(lapse, link) }
}

spec fn has_lapsed(lapses: [Lapse], link: Link, verdict: Verdict) -> Bool {
  any lapse in lapses { is_part(lapse, link) and lapse.verdict == verdict }
}

spec fn is_latest(lapses: [Lapse], link: Link, at: Int) -> Bool {
  0 <= at < lapses.size
    and is_part(lapses[at], link)
    and every later in at + 1..lapses.size { not is_part(lapses[later], link) }
}
