import site
import widgets/dialog
import widgets/toasts
import ./desk
import ./other_tab
import ./updates
import ./views/keys
import ./views/start { Start }
import ./views/workbench { Workbench }

const config = site.Config { base: "./" }

// A review may be days of work, and erasing it can't be undone.
claim before updates.erase() { dialog.confirm returned true }

// Nor may another be put in its place.
claim before updates.open(_) { desk.is_taken returned false or dialog.confirm returned true }

// Nor may any change replace what another tab has saved, and this one hasn't heard of.
claim before desk.save(_) { may_replace() }
claim before Storage.set(_) { may_replace() }
claim never uses Storage.set except [desk.save, desk.erase]

// Nothing goes round those functions.
claim never uses desk.erase except [updates.erase]
claim never uses desk.save except [updates.change, updates.step, updates.open, updates.erase]

spec fn may_replace() -> Bool {
  other_tab.unheard_text returned none
    or dialog.confirm(title: other_tab.replace_question) returned true
}

view Page() {
  <div on.keydown={await keys.press(event)}>
    if desk.review is some(review) { <Workbench review={review}/> } else { <Start/> }
    <dialog.ConfirmDialog/>
    <toasts.ToastList/>
  </div>
}
