// Needs work raises a finding on its link. It's read from the record, and so outlasts that verdict.
import ./lapses { Lapse }
import ./questions { Question, Ruling, Verdict, Verdicts }
import ./trace { Link, Trace }

pub table State | label: Str {
  open          | "Open"
  to_check      | "To check"
  done          | "Done"
  not_needed    | "Not needed"
  taken_out     | "Taken out"
}

// `raised` has each Needs work, oldest first, and `closing` is any other verdict that stands.
pub data Finding { key link: Link, state: State, raised: List<Verdict>, closing: Verdict? }
  where raised.size > 0

pub fn Finding.first(self) -> Verdict { @raised[0] }

pub fn Finding.latest(self) -> Verdict { @raised[@raised.size - 1] }

pub fn Finding.verdicts(self) -> List<Verdict> {
  if @closing is some(closing) { @raised + [closing] } else { @raised }
}

// A Needs work that she took back is no part of a finding.
fn keeps_finding(lapse: Lapse) -> Bool {
  lapse.verdict.ruling == :needs_work and lapse.cause != :withdrawn
}

// The links whose findings have outlasted a Needs work.
pub fn remembered_links(lapses: [Lapse]) -> Set<Link> {
  Set.of(lapses.filter(keeps_finding).map(lapse => lapse.verdict.question.link))
}

fn lapsed_flags(lapses: [Lapse], link: Link) -> List<Verdict> {
  lapses
    .filter(lapse => keeps_finding(lapse) and lapse.verdict.question.link == link)
    .map(lapse => lapse.verdict)
}

// The Needs work that a waiting link's card recalls.
pub fn latest_flag(lapses: [Lapse], link: Link) -> Verdict? { lapsed_flags(lapses, link).last() }

// Whether the lower item's wording, or whether it or the link is there, differs between the two.
fn shows_work(then: Question, now: Question) -> Bool {
  then.target.now != now.target.now or (then.state == :dropped) != (now.state == :dropped)
}

// Says what those differences are.
pub fn work_since(then: Question, now: Question) -> Text {
  (source, target) = (now.link.source, now.link.target)
  if not shows_work(then, now) { return "Nothing has changed in {target} since then." }
  if now.target.is_removed() { return "{target} has been removed since then." }
  if then.target.is_removed() { return "{target} is back." }
  var sentences = List<Text>()
  if then.target.now != now.target.now { sentences.push("{target} has been reworded since then.") }
  if then.state != now.state {
    fate = if now.state == :dropped { "has been dropped" } else { "is back" }
    sentences.push("Its link from {source} {fate}.")
  }

  sentences.join(" ")
}

// The one verdict that a card offers beside Needs work.
pub fn passing_ruling(question: Question, recalled: Verdict?) -> Ruling {
  flag = recalled else return :unaffected
  if shows_work(flag.question, question) { :done } else { :not_needed }
}

// Still needs work keeps the finding's reason, unless she has typed another.
pub fn reason_to_give(ruling: Ruling, typed: Str, recalled: Verdict?) -> Text {
  if ruling == :needs_work and typed.is_empty() and recalled is some(flag) { return flag.reason }
  typed
}

pub fn finding_on(trace: Trace, verdicts: Verdicts, lapses: [Lapse], link: Link) -> Finding? {
  raised = lapsed_flags(lapses, link)
  standing: read Verdict? = verdicts.get(link)
  if standing is some(flag) and flag.ruling == :needs_work {
    return Finding { link, state: :open, raised: raised + [flag], closing: none }
  }

  latest = try raised.last()
  state: State = match standing {
    some(closing) => if shows_work(latest.question, closing.question) { :done } else { :not_needed }
    none => if trace.has_link(link) { :to_check } else { :taken_out }
  }

  Finding { link, state, raised, closing: standing }
}
