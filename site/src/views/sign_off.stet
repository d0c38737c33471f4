// Says what keeps the review from being complete, or else takes the reviewer's signature.
import icons { Icon }
import locale
import widgets/toasts
import ../agenda
import ../place
import ../rules/edits { tidy_wording }
import ../rules/review { Review }
import ../updates
import ./blockers { Blockers }

pub view SignOff(review: Review) {
  if review.signature is some(signature) {
    <p class="notice cleared" id="signature" tabindex="-1">
      <Icon name={icons.badge_check}/>
      <span>
        <b>"Signed off by {signature.name}"</b>" on {locale.date_time(signature.at)}."
      </span>
    </p>
  } else if review.is_complete() {
    <SignatureForm review={review}/>
  } else {
    <div class="open-ends">
      if not agenda.queue.is_empty() { <StillWaiting/> }
      <Blockers review={review} uncovered={review.uncovered_safeguards()}/>
      <small class="muted">
        "This is a draft. It can't be signed off until these are settled."
      </small>
    </div>
  }
}

pub view OutdatedSignature(review: Review) {
  signature = review.outdated_signature else return

  <p class="notice waiting outdated">
    <Icon name={icons.history}/>
    <span>
      <b>"This review has to be signed again."</b>
      " {signature.name} signed it on {locale.date_time(signature.at)}, "
      if review.oversight == :finding {
        "with a finding that was never checked. Each one now has to be, so the signature was taken off."
      } else {
        "with no verdict on a removed item or a dropped link. "
        "Those now take one, so the signature was taken off."
      }
      if review.oversight == :both { " It was also saved with a finding still to check." }
    </span>
  </p>
}

view StillWaiting() {
  <p class="notice waiting">
    <Icon name={icons.hourglass}/>
    <b>"{agenda.queue.size.with_noun("link is", "links are")} waiting for a verdict."</b>
    <button class="small end" on.click={place.show(:queue)}>"Go to the queue"</button>
  </p>
}

view SignatureForm(review: Review) {
  var name = ""
  live tidy_name = tidy_wording(@name)

  fn sign() {
    if @tidy_name.is_empty() { return }
    await updates.sign(review, @tidy_name) catch refusal {
      toasts.show(refusal.message, kind: :error)
    }

    Window.focus("signature")
  }

  <form class="notice cleared" on.submit={await sign()}>
    <Icon name={icons.circle_check}/>
    <b>"Not yet signed, and nothing blocks it."</b>
    <input
      class="end"
      aria-label="Your name"
      placeholder="Your name"
      autocomplete="name"
      value={edit @name}
    />
    <button class="primary" disabled={@tidy_name.is_empty()}>"Sign off"</button>
  </form>
}
