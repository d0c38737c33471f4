// Lists what differs between two sets of items, for an import's preview and for the report, and
// between two reviews.
import locale
import ./questions { Verdict }
import ./record { entries }
import ./review { Review }
import ./trace { Id, Items, Link, Trace, Wording, keeps_kinds }

pub data Change { wording: Wording, linked: List<Id>, unlinked: List<Id> }

pub fn Change.verb(self) -> Str {
  if @wording.is_changed() { @wording.verb() } else { "relinked" }
}

pub fn changes(trace: Trace) -> List<Change> {
  trace.ids().filter_map(id => {
    // That an item was removed says all that there is to say of its links.
    links: List<Link> = if trace.is_removed(id) { [] } else { trace.links_into(id) }
    linked = links.filter(link => trace.link_state(link) == :added).map(link => link.source)
    unlinked = links.filter(link => trace.link_state(link) == :dropped).map(link => link.source)
    if not trace.is_changed(id) and linked.is_empty() and unlinked.is_empty() { return none }
    Change { wording: trace.wording(id), linked, unlinked }
  })
}

// What taking these items would do to the review, to tell the reviewer before she does it.
pub fn forecast(review: Review, items: Items) -> Text {
  require keeps_kinds(review.trace, items)

  var next = copy review
  next.revise(items)
  lapsed = next.lapses.size - review.lapses.size
  opened = next.waiting_links().count(link => not review.is_waiting(link))
  to_check =
    next.remembered.keys().count(link => next.is_to_check(link) and not review.is_to_check(link))
  var sentences = List<Text>()
  if lapsed > 0 {
    sentences.push("{lapsed.with_noun("verdict", "verdicts")} will lapse.")
  }

  if opened > 0 {
    sentences.push("{opened.with_noun("link", "links")} will join the queue.")
  }

  if to_check > 0 {
    sentences.push("{to_check.with_noun("finding", "findings")} will become To check.")
  }

  if review.signature != next.signature { sentences.push("The sign-off will be taken off.") }
  sentences.join(" ")
}

// The verdicts in the record that weren't taken back.
fn verdicts_given(review: Review) -> Set<Verdict> {
  Set.of(entries(review).filter(entry => entry.lapse != :withdrawn).map(entry => entry.verdict))
}

fn links_judged_only_in(these: Set<Verdict>, those: Set<Verdict>) -> List<Text> {
  links = these.keys().filter(verdict => not those.has(verdict)).map(only => only.question.link)
  links.map(link => "{link.source} → {link.target}")
}

// What has been done to make one review of another, to tell the reviewer before she replaces it.
pub fn work_done(earlier: Review?, now: Review) -> Text {
  given = verdicts_given(now)
  whole = "the review “{now.title}”, with {given.size.with_noun("verdict", "verdicts")}"
  was = earlier else return whole
  if was.title != now.title or was.trace.before != now.trace.before { return whole }

  given_before = verdicts_given(was)
  edits = changes(Trace { before: was.trace.now, now: now.trace.now })
  var parts = List<Text>()
  for (lead, names, noun) in [
    ("the verdict on", links_judged_only_in(given, given_before), "verdicts"),
    ("the taking back of", links_judged_only_in(given_before, given), "verdicts taken back"),
    ("the change to", edits.map(change => change.wording.id), "changed items"),
  ] {
    if names.size > 3 {
      parts.push("{names.size.with_commas()} {noun}")
    } else {
      parts.append(names.map(name => "{lead} {name}"))
    }
  }

  if now.signature is some(signature) and signature != was.signature {
    parts.push("the sign-off by {signature.name}")
  }

  if parts.is_empty() { whole } else { locale.list(parts) }
}
