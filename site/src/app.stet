import site
import widgets/dialog
import widgets/toasts
import ./desk
import ./views/keys
import ./views/start { Start }
import ./views/workbench { Workbench }

const config = site.Config { base: "./" }

// A review may be days of work, and erasing it can't be undone.
claim before desk.erase() { dialog.confirm returned true }

// Nor may another be put in its place.
claim before desk.open(_) { desk.is_taken returned false or dialog.confirm returned true }

view Page() {
  <div on.keydown={keys.press(event)}>
    if desk.review is some(review) { <Workbench review={review}/> } else { <Start/> }
    <dialog.ConfirmDialog/>
    <toasts.ToastList/>
  </div>
}
