// The four figures that say how far along a review is.
import ../agenda
import ../rules/review { Review }
import ../rules/summary { rework_ids, safeguards }

pub view Figures(review: Review) {
  live judged = review.verdicts.size
  live cleared = review.trace.now.count((id, _) => review.status(id) == :cleared)
  live rework = rework_ids(review).size
  live safeguard_count = safeguards(review).size
  live uncovered = review.uncovered_safeguards().size

  <dl class="figures">
    <div class.waiting={not agenda.queue.is_empty()}>
      <dt>"Links judged"</dt>
      <dd>"{@judged} of {@judged + agenda.queue.size}"</dd>
    </div>
    <div class.cleared={@cleared > 0}><dt>"Items cleared"</dt><dd>{@cleared}</dd></div>
    <div class.needs_work={@rework > 0}><dt>"Items for rework"</dt><dd>{@rework}</dd></div>
    <div class.needs_work={@uncovered > 0}>
      <dt>"Safeguards covered"</dt>
      <dd>"{@safeguard_count - @uncovered} of {@safeguard_count}"</dd>
    </div>
  </dl>
}
