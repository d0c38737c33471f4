// The dialog in which the rest of an item's links are ruled Unaffected in one go.
import locale
import widgets/dialog
import ../agenda
import ../place
import ../rules/naming { named_or_counted }
import ../rules/questions { Question }
import ../rules/review { Review }
import ../rules/trace { Link, Trace }
import ./card { Loss, Origin, Passage }
import ./parts { AskBeforeLeaving }

// `card` is the link whose card she came from. Every link from its source has the same trail.
pub view PassAll(review: Review, card: Link) {
  live seen = agenda.passable(review, card.source).map(link => review.ask(link))
  var first_seen = @seen
  var was_refused = false
  var reason = agenda.draft(card)
  live has_typed = @reason != agenda.draft(card)

  fn pass() {
    result = await agenda.pass_all(card.source, @seen, @reason) catch _ {
      @was_refused = true
      return
    }

    if result == :called_off { return }
    place.close()
    Window.focus("question")
  }

  if @has_typed { <AskBeforeLeaving/> }
  <dialog.Dialog
    class="wide-dialog"
    aria-labelledby="pass-all"
    on.close={place.close_after_asking(@has_typed)}
  >
    <form class="pinned" on.submit={await pass()}>
      <h2 id="pass-all">"Are these all unaffected?"</h2>
      <div class="links" role="group" aria-label="The links from {card.source}" tabindex="0">
        <Origin trace={review.trace} question={review.ask(card)} is_editable={false}/>
        <h3>"Links from {card.source}"</h3>
        <LeftOut review={review} source={card.source}/>
        <ol>
          for question in @seen key question.link {
            <Follower trace={review.trace} question={question}/>
          }
        </ol>
      </div>
      if @was_refused or @seen != @first_seen {
        <p class="warning" role="alert">
          "Another tab has changed these links. Please read them again."
          if @was_refused { " Your press gave no verdicts." }
        </p>
      }
      <textarea
        rows="1"
        aria-label="Reason for them all"
        placeholder="Your reason. It's optional."
        value={edit @reason}
      ></textarea>
      <footer>
        <button type="button" class="end" on.click={place.close()}>"Cancel"</button>
        <button class="primary" disabled={@seen.is_empty()}>
          if @seen.size > 1 {
            "Rule all {@seen.size.with_commas()} Unaffected"
          } else {
            "Rule Unaffected"
          }
        </button>
      </footer>
    </form>
  </dialog.Dialog>
}

view LeftOut(review: Review, source: Str) {
  targets = agenda.queue
    .filter(link => link.source == source and review.is_to_check(link))
    .map(link => link.target)

  if targets.is_empty() { return }

  named = locale.list(named_or_counted(targets, "{targets.size.with_commas()} items"))

  <p class="left-out">
    "This leaves out {named}. A finding that's To check is answered on its own card."
  </p>
}

view Follower(trace: Trace, question: Question) {
  <li>
    <Passage trace={trace} wording={question.target} is_editable={false} class="earlier"/>
    <Loss trace={trace} question={question} passing={:unaffected}/>
    if question.state == :added {
      <p class="newly muted">"It newly follows {question.link.source}."</p>
    }
  </li>
}
