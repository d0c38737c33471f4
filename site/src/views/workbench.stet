// The frame round an open review.
import icons { Icon }
import widgets/tabs
import ../agenda
import ../place { Screen }
import ../rules/review { Review }
import ./items { ItemTable }
import ./queue { Queue }

pub view Workbench(review: Review) {
  <header class="bar">
    <hgroup>
      <Icon name={icons.waypoints}/>
      <h1>{review.title}</h1>
    </hgroup>
    <tabs.Tabs
      id="screens"
      aria-label="Screens"
      items={Screen.all}
      selected={place.screen}
      on.select={place.show(value)}
    >
      view label(screen) {
        <span>{screen.label}</span>
        if screen == :queue and not agenda.queue.is_empty() {
          <span class="badge waiting">{agenda.queue.size}</span>
        }
      }
    </tabs.Tabs>
  </header>
  <main class="screen">
    <tabs.Panel id="screens">
      match place.screen {
        :queue => <Queue review={review}/>
        :items => <ItemTable review={review}/>
      }
    </tabs.Panel>
  </main>
}
