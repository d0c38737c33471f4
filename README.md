# Does This Change Reach

A web page that follows a changed requirement through its designs, safeguards and tests, one link
at a time. The change spreads only as far as the reviewer says it matters, and the result is a
rework list with reasons. There's no server, and nothing leaves the browser.

It's written in Stet, whose pages are experimental. It has only been tried in Chromium.

## What a signed review does and doesn't show

- **Whatever it began with and has lost was judged.** A link is *lost* if it's dropped, or if the
  item below it is removed. It waits for a verdict, even if the item above is unchanged or was
  removed too. *Unaffected* accepts the loss. *Needs work* puts the lower item on the rework list,
  marked as removed if it is.
- **Every finding was followed up, or is still on the rework list.** None is left To check, though
  some may be Open.
- **An item with no links at all is removed with no verdict.** The report only lists its removal.
  A removed safeguard is held by the links into it, so one that followed nothing doesn't block,
  though the links to its tests still wait for verdicts.
- **A link or an item that was added during the review can be taken out again,** unasked.
  Any verdict that it had stays in the record as lapsed. Its finding is listed as Taken out, and
  puts nothing on the rework list.
- **A change travels down.** Rewording an item asks nothing about what's above it, apart from a
  safeguard's test. A safeguard that's moved is asked about through the link that it dropped.
- **The record isn't an audit trail, and a signature is only a typed name.** There are no accounts.
  A verdict doesn't say who gave it, a signature that's taken off isn't recorded, and Undo erases
  what it undoes. A signed file is easy to alter: replace a wording throughout it in a text editor,
  and it opens still signed.

## Using it

Run `stet run`, and open the address that it prints. **Try the example** starts you off with an
infusion pump. For a review of your own:

1. **Paste the items** as they were before the change, as spreadsheet cells, CSV or a Markdown
   table. Follows has the IDs that an item depends on.

       ID    | Kind        | Wording                             | Follows
       REQ-1 | Requirement | A bolus is at most 25 mL.           |
       SG-1  | Safeguard   | The motor is cut at 26 mL.          | REQ-1
       TST-1 | Test        | Force the motor on. It's cut there. | SG-1

2. **Edit an item, or import new wording.** Both say beforehand how many verdicts will lapse, and
   how many findings will become To check.
3. **Work the queue.** Rule each link *Unaffected* (Ctrl+.) or *Needs work* (Ctrl+Enter), which
   takes a reason and opens the links below that item. A map shows how far the change has got.
   **All 3 unaffected…** passes the rest of an item's links in one go.
4. **Do the rework, and check it.** Each link that needed work comes back, as Findings below says.
5. **Sign off the report,** and print it or download it as CSV. Long text wraps, to fit upright
   Letter and A4.

The browser keeps one review, of up to about 5 MB, and says so if it can't save. The ⋯ menu saves
it to a file. Typing that hasn't been saved isn't kept, but the browser asks before it's closed or
reloaded over that, or over a failed save. The page asks before the example or a saved review
replaces pasted items. **Typing may still be lost when another tab starts, erases or changes the
review,** and a file that's loaded into a field replaces what was in it. In a review of 2,000 items,
a verdict took about 70 ms, about 80 ms with 300 findings, and up to 185 ms with 1,600. Passing
400 links in one go took about 0.2 s, and 1,999 about 0.6 s.

A review that an earlier version saved opens with all its verdicts and its record, and gets its
findings from that record. An *Unaffected* that stands in it closes its link's finding, as Done or
Not needed, even with no reason. If it was signed and now has a lost link waiting or a finding To
check, it opens unsigned, and says why until it's signed again. It's refused if the links of its
removed items now make a circle. An older copy of this page can't read what this one saves. Any
file that's refused gets "That file can't be opened as a review."

## Reading tables

- **With bars or tabs, a quoted cell can't hold both a line break and that separator,** since it may
  have taken in other rows. It's refused at the line where it begins. `\|` isn't a separator.
  **CSV has no such check,** with commas or semicolons. There a quote that's left open can still
  make the rows down to the next quote part of one wording.
- **A range of links is refused,** as are any dashes or colons that stand alone after an ID on the
  same line of a cell. Before a line's IDs, a hyphen is a bullet, and by itself it means no links.
- **With both Wording and New wording,** an import reads New wording wherever it isn't empty, and
  Wording elsewhere. Starting a review reads Wording, and warns of the other. Text and Description
  are other headings for Wording.
- **Rows with no headings** have an ID and its wording, or else ID, Kind, Wording and perhaps
  Follows. If any begins with a bar, they're from a Markdown table, and read as they do without its
  outer bars.

## Typing links

**While text is left in an item's Follows field, Save saves nothing, and says why.** Enter on whole
IDs, one or several, adds exactly those, unless she has moved to another suggestion. A removed
item's ID counts, as it does in a table. Any other text is a search, where Enter picks the marked
suggestion if there is one. So REQ-9 finds REQ-90, if there's no REQ-9.

## Two tabs

Tabs share the one review, and each shows what another saves, until a save of its own fails. From
then it shows its own review. **If another tab has saved since, every change asks first,** in a
dialog that says what would be lost. That includes Undo, Redo, erasing and opening a review.

- *Keep it* changes nothing in either tab, and keeps her typing. Reloading then shows the other
  tab's review, and loses what this one couldn't save.
- *Replace it* makes the change, and saves this tab's review. If that fails too, the yes holds until
  the other tab saves again. If the other saves while the dialog is open, it asks again.
- Nothing is asked if the other tab only erased the review.

## Findings

*Needs work* raises a **finding** on its link. A link has one at most, whose reason is the latest
given. The verdict may lapse, but the finding stays.

| State | When |
|-|-|
| Open | *Needs work* stands on its link |
| To check | No verdict stands there |
| Done, Not needed | That verdict stands there |
| Taken out | Its link was added during the review, and has gone again. If it returns, it's To check |

- **A finding that's To check keeps its link in the queue,** and so blocks sign-off, but opens no
  other link. Its card adds the reason, and what has changed in the lower item since the latest
  *Needs work*.
- **The card offers *Done*** if the lower item's wording, or whether it or the link is there,
  differs from then. Otherwise it offers *Not needed*, which takes a reason. Both take the place and
  the key of *Unaffected*, and count as that in every other rule here.
- ***Still needs work*** is *Needs work*, and keeps the reason unless she types another.
- **A *Needs work* that's taken back** stays in the record, but is no part of the finding. If it was
  the only one, the finding goes.
- **The rework list** has the items with a finding that's Open or To check. The report and the
  Findings download list every finding.
- **A change has *reached* an item** if it led to any verdict of a finding there that's Open, To
  check or Done, and then isn't said to have stopped there.
- **A cleared item with a Done finding reads "Reworked",** and still counts as cleared.

## Passing links in one go

When two or more links from a card's upper item are waiting for *Unaffected* or *Needs work*, the
card has a button such as **All 3 unaffected…**, with no key. It counts the card's own link, and
those put off with *Later*. Its dialog shows the upper item and what led to it, and then each lower
item, in the queue's order. The reason is optional, and begins as what she had typed on the card.

- **Rule all 3 Unaffected** gives each an ordinary verdict, with that reason and the same time. Each
  lapses or is taken back by itself, and one Undo takes back the whole press.
- **A press gives all of its verdicts, or none.** It never replaces a verdict that stands, and never
  judges a link from another item.
- **A link whose finding is To check is left out,** and isn't counted, even if it's the card's own.
  *Unaffected* isn't offered there, and one press shouldn't take work off the rework list. The
  dialog says so, and each is still answered on its card.
- **A lost link is counted.** The dialog says what was removed or dropped, since *Unaffected*
  accepts that.
- **Cancel** changes nothing, and the card keeps her typing. A press discards what she had typed on
  the cards that it judges.
- **If another tab changes the links,** the dialog shows them as they now are, and says so.

## Known limits

- **"Traces to" is read as Follows,** as are Links, Parent, Upstream, Depends on, Implements and
  Verifies. If such a column points down, its links are taken backwards with no warning, and a
  changed requirement reaches nothing.
- **Of several files that are dropped together, only the first is read,** with no warning.
- **A failed save's notice doesn't return once it's dismissed,** though later changes fail too, and
  the report may read "Signed off". The browser still asks before a reload.
- **A small review can fill the browser,** since each verdict keeps all that its card showed. One of
  191 items did, with 40 requirements above one design and 150 tests below it.
- **A verdict is slow if one item has many links on both sides.** With 500 above and 1,000 below,
  each took 5 to 8 s. With 300 on each side, it took under a second.
- **A pasted cell can lose quote marks.** One that begins with `'+`, `'-`, `'=` or `'@` may lose the
  apostrophe, and one that's wholly in double quotes loses those, even in a table of bars.
- **The downloads put an apostrophe before what a spreadsheet might run,** such as "-20 °C" or each
  line of a list of dashes, even under "as seen". The page reads them back without it.
- **The items download can't always start the next review.** It's refused if an item still follows
  one that was removed.
- **Remove doesn't say beforehand** that verdicts will lapse, or that the signature will come off.
- **Restore brings back the wording that the review began with,** and not the latest.
- **Passing links in one go doesn't warn of typing on their other cards,** and Undo doesn't bring
  that back.
- **Ctrl+Z does nothing straight after a verdict that was given by its key,** since the caret is in
  the next card's reason. The Undo button works.
- **A report that nearly fills its last sheet can print a blank one after it.**

## The rules that it keeps

An item counts as *changed* if it was reworded, added or removed, compared with when the review
began, or while a *Needs work* stands against it. Its links are those that it has now, and those
that it had when the review began, even if they've been lost since. *Done* and *Not needed* count as
*Unaffected*.

### Proved

The proofs are about the review as the page holds it. **Reading a pasted table is only tested,** so
no rule here protects an item or a link that was misread. What's drawn, printed or downloaded is
only tested too, and so is that a verdict or a signature goes with what was really on her screen.
Nothing is proved about speed, or about a step that crashes.

These hold of every review (`promises.stet`, in `site/src/rules`):

- **An item is cleared only when every link to it from a changed item is ruled *Unaffected*,** and
  so is every lost link to it. It is cleared once all the links to it that are asked about are ruled
  so. A removed item is never cleared, and is never a valid test.
- **A verdict covers the exact wording seen.** It stands only while both ends of its link, and each
  item above them on its card, read as they did then.
- **A card has everything that led to it:** each verdict of *Needs work* against the item above,
  each one against the items above those, and so on, with their reasons. It has no others.
- **A safeguard with no valid test blocks sign-off,** even if no change came near it. A valid test
  still follows the safeguard, and has no finding that's Open or To check. Each link to it that's
  lost, or is from a changed item, is ruled *Unaffected*. If the test was reworded, or newly linked
  to the safeguard, that link has to be ruled *Unaffected* too.
- **A removed safeguard blocks sign-off** until every link into it that the review began with is
  ruled *Unaffected*. So one that followed nothing doesn't block, even if it had no test.
- **Only an edit or *Needs work* opens links.** A link is asked about just when the item above is
  changed, when it's lost, when it has a finding, or when it runs from a safeguard to a reworded or
  newly linked test. Any other new link from an unchanged item isn't asked about.
- **A signed review has a verdict on every link from a changed item, and on every lost link.** A
  review can be signed once every link that's asked about has a verdict, every safeguard has a valid
  test, and no removed safeguard blocks it.
- **A link has a finding just when it has a *Needs work* that wasn't taken back.** The finding has
  each of those, and the state that the table under Findings gives. The list that's made for the
  report leaves none out.
- **A review can't be signed while a finding is To check,** and that finding's item isn't cleared.
- **A finding is Done only by a verdict on the present wording,** and only if something differs from
  its latest *Needs work*: the lower item's wording, or whether it or the link is there. Any
  difference will do, even an extra space. With none, the verdict to close it is *Not needed*.
- **The rework list has just the items with a finding that's Open or To check,** each with all of
  those findings. No *Needs work* or *Not needed* has an empty reason.

These hold of every change to a review (`review.stet`, `edits.stet` and `record.stet`). They don't
cover Undo, Redo or opening a file, which put a whole review in place of another.

- **A verdict is refused just when** its link isn't waiting, its card or the finding on it is out of
  date, the card doesn't offer it, or it's *Needs work* or *Not needed* with no reason. Otherwise
  it's kept, provided that the links have no circle.
- **Passing links in one go gives all of its verdicts, or none.** It's refused just when it has no
  links, or one of them is from another item, isn't waiting, has a finding or is out of date. It
  replaces no verdict, judges no other link, and leaves each finding that's To check as it was.
- **No edit, import or verdict makes a finding disappear,** though one can become Taken out, and so
  leave the rework list unchecked. Taking a verdict back ends only its own link's finding, and only
  if that has no earlier *Needs work*.
- **A verdict lasts** at least until an item on its card is reworded, relinked or removed, a new
  *Needs work* joins its card, or it or a verdict on its card is taken back.
- **The record loses nothing.** A verdict that lapses or is taken back goes into it once, word for
  word, and is never changed after that. The list that's made for the report has every verdict,
  oldest first.
- **An edit or an import does what its rows ask, or nothing if one has a problem.** Other items keep
  their wording and links, and go only if the import is marked as the whole set. Removing an item
  removes no other. If that item was added during the review, the links from it go too.
- **No edit changes an item's kind,** or the copy of the items that's kept from when the review
  began. An added item can still be removed, and then added again as another kind.
- **A signature goes only on the review that was on her screen,** and is refused if that has since
  changed. Changing an item, or taking a verdict back, takes the signature off.

**Bringing an older review up to date keeps every verdict, the record and the items.** Its signature
stays just when the review is still complete. That the older page's text is read as it was written
is only tested.

**A review is erased only after a yes in a dialog.** Another is opened only after a yes, or after a
check has found that the browser keeps none. That check is only tested, and so is that the dialog
asks the right question.

**No change is saved, Undo and Redo included, without a check for another tab's work that this one
hasn't heard of,** which found none, or else a yes to replacing it. The check itself is only tested,
and so is what the dialog says, and that it asks again after a further save.

### Checked when it runs

A review that's read from the browser or from a file is refused unless its verdicts fit their cards
and have their reasons, its findings fit its record, its items have kept their kinds, and any
signature is on a complete review. (An older one with a lost link waiting or a finding To check
opens unsigned instead.) It's also refused if its links repeat, lead nowhere or run in a circle.
Nothing else that the page would refuse is looked for, such as a blank name, or a design that
follows a test. The forecast in an edit's dialog checks that the edit keeps every kind.

### Only tested

- **Which rows have a problem,** apart from a change of kind. So it's only tested that circles are
  kept out, and that a sound edit is accepted. So is taking a new item's kind from its prefix.
- That a verdict outlasts a change to an item's other links, or to their order.
- Which links the **All 3 unaffected…** button counts, and its dialog lists.
- The order of the queue and of a card, and the cause that's given for a lapse.
- That *Still needs work* keeps the reason, which items a change has reached, which read "Reworked",
  and the forecast.
- Reading tables, what's typed in Follows, the marked words, the map, the figures, the report and
  the downloads.
- Undo, saving, leaving the page, asking before pasted items are replaced, two tabs at once, a
  phone's screen, printing, and a review of 2,000 items.

`model.tests` compares a review with a plain model of these rules after every move. Its sessions
begin with up to seven generated items, and reword, add, remove, restore, relink, import, judge,
pass in one go, take back and sign.

## Where the brief is silent

- **A review can be signed with rework left,** since that list is its result. But if a safeguard's
  only test needs work, it has to be reworded or replaced, and then judged, first.
- **A verdict also lapses** if its link is dropped or restored, or if a *Needs work* verdict above it
  is added or taken away. It doesn't come back with its wording, except by Undo.
- **A table with no column for links leaves them alone,** and an empty Follows cell drops them. Text
  in a column that isn't read is warned of, or refused if its row is longer than the headings. In a
  table of bars, `\|` is a bar in the wording.
- **A change of spacing alone is a rewording,** and reads "Only the spacing changed." wherever it's
  marked. Beside a change of words, a blank line has no mark of its own.
- **The order of an item's links means nothing,** so an import that only reorders them lapses no
  verdict and leaves a signature on.
- Links can't run in a circle, even by way of a lost one. Only a test can follow a test, and an item
  can't change its kind. IDs are put in capitals, and a missing kind is taken from a prefix such as
  REQ, DES, SG or TST.
- **A finding's verdicts** are each *Needs work* in it, and the closing verdict that stands. A
  change led to one only if it had been made by then. For a lost link further up, that goes by the
  verdicts' times. A change that's since been put back isn't in the report, though its findings are.
- **A finding lists *Still needs work* as another reason,** with its own time, even if the words are
  the same. An older *Unaffected* that closes a finding is still named *Unaffected*.
- **The Findings download has a row for each finding,** with its reasons on lines of one cell. A
  wording is blank there if the item was removed.
- **A removed safeguard counts as not covered** while it blocks sign-off, and then leaves the count.
- **The downloads mark what's lost.** A removed item's kind is given as "Safeguard (removed)" on the
  rework list, and the verdicts have a column that says what was removed or dropped.
- **A new ID is refused if it only looks like another,** by a dash, an unseen character or the way a
  letter is encoded. Lookalike letters from another alphabet aren't noticed.
- **A kept review that can't be read** can be saved to a file as it is, for a programmer to mend.

## The code

| In `site/src` | |
|-|-|
| `rules/` | The rules, with no page in them. Begin at `trace`, `questions`, `findings` and `review` |
| `rules/trails`, `rules/grounds` | Lemmas that the claims rest on. None of it runs |
| `desk`, `agenda`, `place`, `session` | The page's state |
| `views/` | The screens, each with its styles |

`stet prove --thorough` checks the proofs, and `stet test --thorough --scripts` runs the tests.
`stet release` writes the site to `site/dist`.

It uses Stet's look, data table, prose comparison, zoomable frame, undo, uploads, icons, dialogs,
toasts, tabs, menus, shortcuts and multi-select. It leaves out `tree_view`, since an item can follow
several others, and `panes`, since the card and the map stack on a narrow screen. The findings are a
list and not a data table, since each has several reasons and wordings, and all have to print. The
links to pass in one go are a list too, drawn as on a card, since sorting, a search or pages would
lose the queue's order or hide links that the press judges.
