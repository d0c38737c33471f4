// The frame round an open review.
import icons { Icon }
import widgets/tabs
import ./report { Report }
import ../agenda
import ../desk
import ../place { Screen }
import ../rules/review { Review }
import ../rules/trace { Item }
import ./editor { Editor }
import ./importer { Importer }
import ./items { ItemTable }
import ./keys
import ./queue { Queue }

pub view Workbench(review: Review) {
  <header class="bar">
    <hgroup>
      <Icon name={icons.waypoints}/>
      <h1>{review.title}</h1>
    </hgroup>
    <tabs.Tabs
      id="screens"
      aria-label="Screens"
      items={Screen.all}
      selected={place.screen}
      on.select={place.show(value)}
    >
      view label(screen) {
        <span>{screen.label}</span>
        if screen == :queue and not agenda.queue.is_empty() {
          <span class="badge waiting">{agenda.queue.size}</span>
        }
      }
    </tabs.Tabs>
    <div class="tools">
      <button
        class="ghost icon"
        aria-label="Undo"
        title="Undo"
        disabled={not desk.can_undo}
        on.click={desk.step_back()}
      >
        <Icon name={icons.undo_2}/>
      </button>
      <button
        class="ghost icon"
        aria-label="Redo"
        title="Redo"
        disabled={not desk.can_redo}
        on.click={desk.step_forward()}
      >
        <Icon name={icons.redo_2}/>
      </button>
      <button aria-label="Import wording" on.click={place.open(:new_wording)}>
        <Icon name={icons.file_diff}/><span class="wide-only">"Import wording"</span>
      </button>
    </div>
  </header>
  <main class="screen">
    <tabs.Panel id="screens">
      match place.screen {
        :queue => <Queue review={review}/>
        :report => <Report review={review}/>
        :items => <ItemTable review={review}/>
      }
    </tabs.Panel>
  </main>
  if place.overlay is some(overlay) {
    <OverlayFor key={overlay} review={review} overlay={overlay}/>
  }
}

view OverlayFor(review: Review, overlay: place.Overlay) {
  match overlay {
    :item(id) => if review.trace.item(id) is some(item) {
      <Editor review={review} id={id} start={item}/>
    }
    :new_wording => <Importer review={review}/>
    :new_test(safeguard) => <Editor
      review={review}
      id={none}
      start={Item { kind: :test, wording: "", follows: [safeguard] }}
    />
    :keys => <keys.KeySheet/>
    :new_item => <Editor
      review={review}
      id={none}
      start={Item { kind: :requirement, wording: "" }}
    />
  }
}
