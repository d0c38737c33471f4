// The safeguards that have no valid test, each with the ways to give it one.
import icons { Icon }
import ../place
import ../rules/review { Review }
import ../rules/summary { Coverage, coverage }
import ../rules/trace { Id }

const most_shown = 10

pub view Blockers(review: Review, untested: [Id]) {
  if untested.is_empty() { return }

  <ul class="blockers">
    for id in untested[..min(untested.size, most_shown)] {
      <Blocker covered={coverage(review, id)}/>
    }
    if untested.size > most_shown { <li>"And {untested.size - most_shown} more."</li> }
  </ul>
}

view Blocker(covered: Coverage) {
  <li>
    <Icon name={icons.shield_alert}/>
    <p><b>"{covered.id} has no valid test."</b>" {covered.words()}"</p>
    <div class="row">
      for (id, evidence) in covered.tests key id {
        if evidence == :waiting { continue }
        <button class="small" on.click={place.open(:item(id))}>
          match evidence {
            :removed => "Restore {id}"
            :unlinked => "Relink {id}"
            else => "Rework {id}"
          }
        </button>
      }
      <button class="small" on.click={place.open(:new_test(covered.id))}>
        "Add a test for {covered.id}"
      </button>
    </div>
  </li>
}
