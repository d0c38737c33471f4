// What takes the card's place when no link is waiting.
import ../place
import ../rules/changes { changes }
import ../rules/review { Review }
import ../rules/summary { rework_ids }
import ./blockers { Blockers }

pub view Ending(review: Review) {
  live uncovered = review.uncovered_safeguards()
  live rework = rework_ids(review).size

  <section class="panel ending">
    if changes(review.trace).is_empty() and review.verdicts.is_empty() {
      <h2 id="question" tabindex="-1">"What has changed?"</h2>
      <p>
        "Reword an item, or import new wording. Each link that the change could reach then comes up here."
      </p>
      <div class="row">
        <button class="primary" on.click={place.open(:new_wording)}>"Import new wording"</button>
        <button on.click={place.show(:items)}>"Pick an item to edit"</button>
      </div>
    } else if not @uncovered.is_empty() {
      <h2 id="question" tabindex="-1">"The queue is empty, but you can't sign off yet"</h2>
      if @uncovered.any(id => not review.trace.is_removed(id)) {
        <p>
          "Every safeguard needs a valid test. One that you rework or add will come up here for a verdict."
        </p>
      }
    } else {
      <h2 id="question" tabindex="-1">"The change goes no further"</h2>
      <p>
        "Every link that it opened has a verdict, and every safeguard has a valid test. "
        if @rework == 0 {
          "Nothing needs work."
        } else {
          "{@rework.with_noun("item needs", "items need")} work."
        }
      </p>
      <button class="primary" on.click={place.show(:report)}>
        if review.signature is none {
          "Read the report and sign off"
        } else {
          "Read the signed report"
        }
      </button>
    }
    <Blockers review={review} uncovered={@uncovered}/>
  </section>
}
