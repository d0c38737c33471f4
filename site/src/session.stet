// Opening, saving and closing a whole review.
import browser
import widgets/dialog
import widgets/toasts
import ./agenda
import ./desk
import ./place
import ./rules/review { Review }
import ./rules/review_file { read_review, write_review }
import ./updates

// Another tab may be the one that erases the review, or begins the next.
task start_over {
  restart on desk.review?.trace.before

  agenda.start_over()
  place.close()
  place.show(:queue)
}

pub action begin(review: Review) {
  skip if running

  if desk.is_taken() {
    is_sure = await dialog.confirm(
      "Erase the review that this browser has kept?",
      detail: "It keeps one review at a time. To come back to that one, save it to a file first.",
      accept: "Erase it",
      is_destructive: true,
    )
    if not is_sure { return }
    await updates.erase()
  }

  await updates.open(review)
  Window.focus("question")
}

// Tells her if the file is refused.
pub fn read_file(file: File) -> Review? {
  review = read_review(await Files.read_text(file) else "")
  if review is none {
    toasts.show("That file can't be opened as a review.", kind: :error)
  }

  review
}

pub fn save_file(review: Review) {
  Files.download(File([write_review(review)], "{review.title}.review.json"))
}

pub fn save_kept_text() {
  Files.download(File([desk.kept_text() else return], "unread review.json"))
}

pub action ask_to_close() {
  skip if running

  is_sure = await dialog.confirm(
    "Erase this review and start another?",
    detail: "This browser keeps one review at a time. To come back to this one, save it to a file first.",
    accept: "Erase it",
    is_destructive: true,
  )
  if is_sure { await updates.erase() }
}
