import site
import ./desk
import ./example
import ./views/queue { Queue }

const config = site.Config { base: "./" }

view Page() {
  if desk.review is some(review) {
    <main class="screen"><Queue review={review}/></main>
  } else {
    <main class="flow">
      <h1>"Does this change reach?"</h1>
      <button class="primary" on.click={desk.open(example.review())}>"Try the example"</button>
    </main>
  }
}
