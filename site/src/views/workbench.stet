// The frame round an open review.
import icons { Icon }
import widgets/tabs
import ./report { Report }
import ../agenda
import ../place { Screen }
import ../rules/review { Review }
import ../rules/trace { Item }
import ./editor { Editor }
import ./importer { Importer }
import ./items { ItemTable }
import ./queue { Queue }

pub view Workbench(review: Review) {
  <header class="bar">
    <hgroup>
      <Icon name={icons.waypoints}/>
      <h1>{review.title}</h1>
    </hgroup>
    <tabs.Tabs
      id="screens"
      aria-label="Screens"
      items={Screen.all}
      selected={place.screen}
      on.select={place.show(value)}
    >
      view label(screen) {
        <span>{screen.label}</span>
        if screen == :queue and not agenda.queue.is_empty() {
          <span class="badge waiting">{agenda.queue.size}</span>
        }
      }
    </tabs.Tabs>
    <div class="tools">
      <button aria-label="Import wording" on.click={place.open(:new_wording)}>
        <Icon name={icons.file_diff}/><span class="wide-only">"Import wording"</span>
      </button>
    </div>
  </header>
  <main class="screen">
    <tabs.Panel id="screens">
      match place.screen {
        :queue => <Queue review={review}/>
        :report => <Report review={review}/>
        :items => <ItemTable review={review}/>
      }
    </tabs.Panel>
  </main>
  if place.overlay is some(overlay) {
    <OverlayFor key={overlay} review={review} overlay={overlay}/>
  }
}

view OverlayFor(review: Review, overlay: place.Overlay) {
  match overlay {
    :item(id) => if review.trace.item(id) is some(item) {
      <Editor review={review} id={id} start={item}/>
    }
    :new_wording => <Importer review={review}/>
    :new_test(safeguard) => <Editor
      review={review}
      id={none}
      start={Item { kind: :test, wording: "", follows: [safeguard] }}
    />
    :new_item => <Editor
      review={review}
      id={none}
      start={Item { kind: :requirement, wording: "" }}
    />
  }
}
