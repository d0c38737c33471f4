import site
import widgets/dialog
import widgets/toasts
import ./desk
import ./views/start { Start }
import ./views/workbench { Workbench }

const config = site.Config { base: "./" }

view Page() {
  if desk.review is some(review) {
    <Workbench review={review}/>
  } else {
    <Start/>
  }
  <dialog.ConfirmDialog/>
  <toasts.ToastList/>
}
