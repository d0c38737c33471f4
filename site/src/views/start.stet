// The first screen, where a review is begun.
import icons { Icon }
import locale
import uploads
import widgets/dialog
import ../desk
import ../example
import ../rules/diagram { lay_out }
import ../rules/edits { Problem }
import ../rules/review { Review }
import ../rules/sheet { read_sheet }
import ../rules/trace { Items, Kind, Trace }
import ../session
import ./parts { AskBeforeLeaving }
import ./paste { IgnoredColumns, PasteField, Problems }
import ./reach { Reach }

const hint = """
  ID    | Kind        | Wording               | Follows
  REQ-1 | Requirement | The pump shall…       |
  DES-1 | Design      | The dose screen…      | REQ-1
  SG-1  | Safeguard   | A second processor…   | DES-1
  TST-1 | Test        | Force the motor…      | SG-1, DES-1
  """

pub view Start() {
  var pasted = ""

  // Begins a review that isn't made of the pasted items, and so loses them.
  action begin_instead(review: Review) {
    skip if running

    if @pasted.is_blank()
        or await dialog.confirm(
          "Discard the items that you've pasted?",
          accept: "Discard",
          decline: "Keep them",
          is_destructive: true,
        ) {
      session.begin(review)
    }
  }

  action open_file(file: File) {
    restart if running

    begin_instead(await session.read_file(file) else return)
  }

  <main class="screen start">
    <section class="pitch">
      <h1>"Does this change reach?"</h1>
      <p class="lead">
        "Follow a changed requirement through its designs, safeguards and tests, one link at a time. "
        "It spreads only as far as you say it matters, and you end with a rework list that gives its reasons."
      </p>
      <div class="row">
        <button class="primary" on.click={begin_instead(example.review())}>
          "Try the example"<Icon name={icons.arrow_right}/>
        </button>
        <uploads.FileButton
          class="ghost"
          accept=".json"
          multiple={false}
          on.files={for file in value { open_file(file) }}
        >
          "Open a saved review"
        </uploads.FileButton>
      </div>
      <small class="muted">
        "The example is an infusion pump, with two requirements just tightened."
      </small>
      if desk.is_unreadable {
        <p class="danger" role="alert">
          "The review that this browser kept can't be read. Open a saved copy if you have one."
        </p>
        <button class="small" on.click={session.save_kept_text()}>"Save what was kept"</button>
      }
    </section>
    <figure class="panel" inert><Reach diagram={lay_out(example.half_done())}/></figure>
    <Promises/>
    <OwnItems text={edit @pasted}/>
  </main>
}

view Promises() {
  <ul class="promises">
    <li>
      <h2>"Nothing is cleared early"</h2>
      "An item is cleared only when you've judged every changed item that links to it."
    </li>
    <li>
      <h2>"A verdict covers the words you saw"</h2>
      "If any of them change, it lapses and the link comes back to you."
    </li>
    <li>
      <h2>"Every safeguard keeps a test"</h2>
      "While one has no valid test, the review can't be signed off."
    </li>
  </ul>
}

fn link_count(items: Items) -> Int { items.values().sum(item => item.follows.size) }

fn census(items: Items) -> Text {
  kinds = Kind.all.map(kind => {
    items.count((_, item) => item.kind == kind).with_noun(kind.name, "{kind.name}s")
  })

  "{locale.list(kinds)}, with {link_count(items).with_noun("link", "links")}."
}

view OwnItems(edit text: Text) {
  var title = ""
  live sheet = read_sheet(@text)
  live proposal = @sheet.propose(Trace {})

  // With no links, every change would seem to reach nothing.
  live problems = if @proposal.problems.is_empty() and link_count(@proposal.items) == 0 {
    [
      Problem {
        message: "Nothing is linked. Add a Follows column with the IDs that each item depends on.",
      },
    ]
  } else {
    @proposal.problems
  }

  fn begin() {
    if not @problems.is_empty() { return }
    session.begin(
      Review(if @title.is_blank() { "Change review" } else { @title.trim() }, @proposal.items)
    )
  }

  <form class="panel own" on.submit={begin()}>
    <hgroup>
      <h2>"Or bring your own items"</h2>
      <p>
        "Paste them as they were before the change, from a spreadsheet, CSV or a Markdown table. "
        "Under Follows, put the IDs that an item depends on. Nothing leaves this browser."
      </p>
    </hgroup>
    <PasteField text={edit @text} label="Linked items" placeholder={hint}/>
    if not @text.is_blank() {
      <AskBeforeLeaving/>
      <Problems problems={@problems}/>
      if @problems.is_empty() { <p class="census success">{census(@proposal.items)}</p> }
      <IgnoredColumns sheet={@sheet}/>
    }
    <div class="begin">
      <input aria-label="Name of the review" placeholder="Name of the review" value={edit @title}/>
      <button disabled={not @problems.is_empty()}>"Start the review"</button>
    </div>
  </form>
}
