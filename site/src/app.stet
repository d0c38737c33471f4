import site
import ./desk
import ./views/start { Start }
import ./views/queue { Queue }

const config = site.Config { base: "./" }

view Page() {
  if desk.review is some(review) {
    <main class="screen"><Queue review={review}/></main>
  } else {
    <Start/>
  }
}
