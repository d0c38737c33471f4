// Asks before this tab saves over another's work. That can only happen after a failed save, when
// the desk holds on to this tab's review, and no longer hears other tabs.
import locale
import widgets/dialog
import ./desk { Saved, read_saved }
import ./rules/changes { changes }
import ./rules/naming { named_or_counted }
import ./rules/questions { Verdict }
import ./rules/record { entries }
import ./rules/review { Review }
import ./rules/trace { Trace }

pub const replace_question = "Replace what another tab has saved?"

// It asks again if the other tab saves more while she's reading the question.
pub fn may_save() -> Bool {
  var agreed: Text? = none
  while unheard_text() is some(unheard) and unheard != agreed {
    is_sure = await dialog.confirm(
      replace_question,
      detail: warning_for(unheard),
      accept: "Replace it",
      decline: "Keep it",
      is_destructive: true,
    )
    if not is_sure { return false }
    agreed = unheard
  }

  true
}

// What another tab has saved since this one's save failed, unless it only erased the review.
fn unheard_text() -> Text? {
  if not desk.is_unsaved { return none }
  kept = try desk.kept_text()
  if kept == desk.kept_at_failure or read_saved(kept) == Saved {} { none } else { kept }
}

fn warning_for(unheard: Str) -> Text {
  was = read_saved(desk.kept_at_failure else "")?.review
  lost = read_saved(unheard)?.review.map(now => unheard_changes(was, now))
    else "a review that this tab can't read"
  advice = "To keep that, reload this tab. You can save its own review to a file first."
  "This tab couldn't save, and another has saved since. Going on would lose {lost}. {advice}"
}

// Names what the other tab did to the earlier review, or else its whole review.
fn unheard_changes(earlier: Review?, now: Review) -> Text {
  given = verdicts_given(now)
  whole = "the review “{now.title}”, with {given.size.with_noun("verdict", "verdicts")}"
  was = earlier else return whole
  if was.title != now.title or was.trace.before != now.trace.before { return whole }

  given_before = verdicts_given(was)
  edits = changes(Trace { before: was.trace.now, now: now.trace.now })
  var parts = List<Text>()
  for (lead, names, noun) in [
    ("the verdict on", links_judged_only_in(given, given_before), "verdicts"),
    ("the taking back of", links_judged_only_in(given_before, given), "verdicts taken back"),
    ("the change to", edits.map(change => change.wording.id), "changed items"),
  ] {
    counted = "{names.size.with_commas()} {noun}"
    parts.append(named_or_counted(names.map(name => "{lead} {name}"), counted))
  }

  if now.signature is some(signature) and signature != was.signature {
    parts.push("the sign-off by {signature.name}")
  }

  if parts.is_empty() { whole } else { locale.list(parts) }
}

// The verdicts in the record that weren't taken back.
fn verdicts_given(review: Review) -> Set<Verdict> {
  Set.of(entries(review).filter(entry => entry.lapse != :withdrawn).map(entry => entry.verdict))
}

fn links_judged_only_in(these: Set<Verdict>, those: Set<Verdict>) -> List<Text> {
  links = these.keys().filter(verdict => not those.has(verdict)).map(only => only.question.link)
  links.map(link => "{link.source} → {link.target}")
}
