// The screen where links are judged.
import extra/zoomable { Zoomable }
import ../agenda
import ../place
import ../rules/diagram { lay_out }
import ../rules/review { Review }
import ./card { Card }
import ./ending { Ending }
import ./figures { Figures }
import ./keys { VerdictKeys }
import ./parts { arrow }
import ./reach { Reach }

pub view Queue(review: Review) {
  <div class="queue">
    <div class="stack">
      if agenda.current is some(link) {
        <Card key={link} review={review} link={link}/>
        <VerdictKeys review={review} link={link}/>
      } else {
        <Ending review={review}/>
      }
    </div>
    <aside class="stack"><Figures review={review}/><Spread review={review}/><UpNext/></aside>
  </div>
}

view Spread(review: Review) {
  live diagram = lay_out(review, current: agenda.current)

  <section class="spread panel">
    <Zoomable label="How far the change has spread" most={24.0}>
      <Reach
        diagram={@diagram}
        current={agenda.current}
        class="fitted"
        on.pick={place.open(:item(value))}
      />
    </Zoomable>
    match @diagram.scope {
      :everything => {}
      :involved => <p class="muted">"The map leaves out the items that no change has come to."</p>
      :nearby => <p class="muted">
        "This change is large, so the map shows just the items near this link."
      </p>
    }
  </section>
}

view UpNext() {
  if agenda.queue.is_empty() { return }

  <section class="up-next">
    <h3>"In the queue"</h3>
    <ol>
      for link in agenda.queue key link {
        <li>
          <button
            class="small"
            aria-pressed={agenda.current == link}
            on.click={agenda.choose(link)}
          >
            {arrow(link)}
          </button>
        </li>
      }
    </ol>
  </section>
}
