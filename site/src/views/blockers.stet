// The safeguards that block sign-off, each with the ways to lift its block.
import icons { Icon }
import ../place
import ../rules/review { Review }
import ../rules/summary { Coverage, coverage }
import ../rules/trace { Id }
import ../updates
import ./parts { AndMore, arrow }

const most_shown = 10

pub view Blockers(review: Review, uncovered: [Id]) {
  if uncovered.is_empty() { return }

  <ul class="blockers">
    for id in uncovered[..min(uncovered.size, most_shown)] {
      if review.trace.is_removed(id) {
        <Removed review={review} id={id}/>
      } else {
        <Untested covered={coverage(review, id)}/>
      }
    }
    <AndMore class="more" total={uncovered.size} most_shown={most_shown}/>
  </ul>
}

view Removed(review: Review, id: Str) {
  <li>
    <Icon name={icons.shield_alert}/>
    <p>
      <b>"{id} was removed."</b>
      " To lift the block, restore it, or rule every link into it Unaffected."
    </p>
    <div class="row">
      <button class="small" on.click={place.open(:item(id))}>"Restore {id}"</button>
      for link in review.needs_work_against(id).map(verdict => verdict.question.link) key link {
        <button class="small" on.click={await updates.withdraw(link)}>
          "Take back Needs work on {arrow(link)}"
        </button>
      }
    </div>
  </li>
}

view Untested(covered: Coverage) {
  <li>
    <Icon name={icons.shield_alert}/>
    <p><b>"{covered.id} has no valid test."</b>" {covered.words()}"</p>
    <div class="row">
      for (id, evidence) in covered.tests key id {
        if evidence == :waiting { continue }
        <button class="small" on.click={place.open(:item(id))}>
          match evidence {
            :removed => "Restore {id}"
            :unlinked => "Relink {id}"
            else => "Rework {id}"
          }
        </button>
      }
      <button class="small" on.click={place.open(:new_test(covered.id))}>
        "Add a test for {covered.id}"
      </button>
    </div>
  </li>
}
