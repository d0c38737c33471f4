// The screen where links are judged.
import ../agenda
import ../rules/review { Review }
import ./card { Card }
import ./parts { arrow }

pub view Queue(review: Review) {
  <div class="queue">
    <div class="stack">
      if agenda.current is some(link) {
        <Card key={link} review={review} link={link}/>
      } else {
        <h2 id="question" tabindex="-1">"No links are waiting"</h2>
      }
    </div>
    <aside class="stack"><UpNext/></aside>
  </div>
}

view UpNext() {
  if agenda.queue.is_empty() { return }

  <section class="up-next">
    <h3>"In the queue"</h3>
    <ol>
      for link in agenda.queue key link {
        <li>
          <button
            class="small"
            aria-pressed={agenda.current == link}
            on.click={agenda.choose(link)}
          >
            {arrow(link)}
          </button>
        </li>
      }
    </ol>
  </section>
}
