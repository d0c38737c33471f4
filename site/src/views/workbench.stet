// The frame round an open review.
import browser
import icons { Icon }
import widgets/menus
import widgets/tabs
import ./report { Report }
import ../agenda
import ../desk
import ../place { Screen }
import ../rules/review { Review }
import ../rules/sheet { write_items }
import ../rules/trace { Item }
import ../session
import ../undo_steps
import ../updates
import ./editor { Editor }
import ./importer { Importer }
import ./items { ItemTable }
import ./keys
import ./parts { AskBeforeLeaving }
import ./pass_all { PassAll }
import ./queue { Queue }
import ./sign_off { OutdatedSignature }

pub view Workbench(review: Review) {
  <header class="bar">
    <hgroup>
      <Icon name={icons.waypoints}/>
      <h1>{review.title}</h1>
    </hgroup>
    <tabs.Tabs
      id="screens"
      aria-label="Screens"
      items={Screen.all}
      selected={place.screen}
      on.select={place.show(value)}
    >
      view label(screen) {
        <span>{screen.label}</span>
        if screen == :queue and not agenda.queue.is_empty() {
          <span class="badge waiting">{agenda.queue.size}</span>
        }
      }
    </tabs.Tabs>
    <Tools review={review}/>
  </header>
  <main class="screen">
    <OutdatedSignature review={review}/>
    <tabs.Panel id="screens">
      match place.screen {
        :queue => <Queue review={review}/>
        :report => <Report review={review}/>
        :items => <ItemTable review={review}/>
      }
    </tabs.Panel>
  </main>
  if place.overlay is some(overlay) {
    <OverlayFor key={overlay} review={review} overlay={overlay}/>
  }
  if desk.is_unsaved or agenda.has_drafts { <AskBeforeLeaving/> }
}

view Tools(review: Review) {
  <div class="tools">
    <button
      class="ghost icon"
      aria-label="Undo"
      title="Undo"
      disabled={not undo_steps.can_step(:back)}
      on.click={await updates.step(:back)}
    >
      <Icon name={icons.undo_2}/>
    </button>
    <button
      class="ghost icon"
      aria-label="Redo"
      title="Redo"
      disabled={not undo_steps.can_step(:forward)}
      on.click={await updates.step(:forward)}
    >
      <Icon name={icons.redo_2}/>
    </button>
    <button aria-label="Import wording" on.click={place.open(:new_wording)}>
      <Icon name={icons.file_diff}/><span class="wide-only">"Import wording"</span>
    </button>
    <menus.Menu class="ghost icon" aria-label="More">
      view label() { <Icon name={icons.ellipsis}/> }
      <menus.MenuItem on.click={session.save_file(review)}>
        "Save the review to a file"
      </menus.MenuItem>
      <menus.MenuItem
        on.click={Files.download(
          File([write_items(review.trace.now)], "{review.title} - items.csv")
        )}
      >
        "Download the items as CSV"
      </menus.MenuItem>
      <menus.MenuItem on.click={place.open(:keys)}>"Keyboard shortcuts"</menus.MenuItem>
      <menus.MenuItem on.click={session.ask_to_close()}>"Start another review"</menus.MenuItem>
    </menus.Menu>
  </div>
}

view OverlayFor(review: Review, overlay: place.Overlay) {
  match overlay {
    :item(id) => if review.trace.item(id) is some(item) {
      <Editor review={review} id={id} initial={item}/>
    }
    :new_wording => <Importer review={review}/>
    :new_test(safeguard) => <Editor
      review={review}
      id={none}
      initial={Item { kind: :test, wording: "", follows: [safeguard] }}
    />
    :pass_all(card) => <PassAll review={review} card={card}/>
    :keys => <keys.KeySheet/>
    :new_item => <Editor
      review={review}
      id={none}
      initial={Item { kind: :requirement, wording: "" }}
    />
  }
}
