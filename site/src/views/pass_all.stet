// The dialog in which the rest of an item's links are ruled Unaffected in one go.
import widgets/dialog
import ../agenda
import ../place
import ../rules/questions { Question }
import ../rules/review { Review }
import ../rules/trace { Link, Trace }
import ./card { Origin, Passage }
import ./parts { AskBeforeLeaving }

// `card` is the link whose card she came from. Every link from its source has the same trail.
pub view PassAll(review: Review, card: Link) {
  live seen = agenda.passable(review, card.source).map(link => review.ask(link))
  var reason = agenda.draft(card)
  live has_typed = @reason != agenda.draft(card)

  fn pass() {
    agenda.pass_all(card.source, @seen, @reason) catch _ { return }
    place.close()
    Window.focus("question")
  }

  if @has_typed { <AskBeforeLeaving/> }
  <dialog.Dialog
    class="wide-dialog"
    aria-labelledby="pass-all"
    on.close={place.close_after_asking(@has_typed)}
  >
    <form on.submit={pass()}>
      <h2 id="pass-all">"Are these all unaffected?"</h2>
      <div class="links" role="group" aria-label="The links from {card.source}" tabindex="0">
        <Origin trace={review.trace} question={review.ask(card)} is_editable={false}/>
        <h3>"Links from {card.source}"</h3>
        <ol>
          for question in @seen key question.link {
            <Follower trace={review.trace} question={question}/>
          }
        </ol>
      </div>
      <textarea
        rows="1"
        aria-label="Reason for them all"
        placeholder="Your reason. It's optional."
        value={edit @reason}
      ></textarea>
      <footer>
        <button type="button" class="end" on.click={place.close()}>"Cancel"</button>
        <button class="primary">"Rule all {@seen.size.with_commas()} Unaffected"</button>
      </footer>
    </form>
  </dialog.Dialog>
}

view Follower(trace: Trace, question: Question) {
  <li><Passage trace={trace} wording={question.target} is_editable={false} class="earlier"/></li>
}
