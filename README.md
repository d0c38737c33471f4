# Does This Change Reach

This web page helps a reviewer of medical software show that a changed requirement was followed
through to its consequences. She pastes in her linked requirements, designs, safeguards and tests,
and gives some of them new wording. The page then shows her one affected link at a time, and the
change spreads only as far as she says it matters. The result is a rework list with reasons, in a
report that she can sign. There's no server, and nothing leaves the browser.

## A first review

Run `stet run`, and open the address that it prints. **Try the example** opens a review of an
infusion pump. To make a small one of your own, follow these steps.

1. Paste these items under **Or bring your own items**, and press **Start the review**. They read as
   they did before the change, and Follows has the IDs that each one depends on.

       ID    | Kind        | Wording                              | Follows
       REQ-1 | Requirement | A bolus is at most 25 mL.            |
       DES-1 | Design      | The screen accepts up to 25 mL.      | REQ-1
       DES-2 | Design      | The motor moves in steps of 0.05 mL. | REQ-1
       SG-1  | Safeguard   | The motor is cut at 26 mL.           | DES-1
       TST-1 | Test        | Force the motor on. It's cut.        | SG-1

2. Press **Import wording**, paste this row, and press **Import 1 change**. You could also edit the
   item on the Items screen.

       REQ-1 | A bolus is at most 10 mL.

3. The two links from REQ-1 join the queue, and a map shows how far the change has got. Each link
   comes up on a card, with the change marked. Give these verdicts in turn, typing any reason first.
   Ctrl+Enter is the key for *Needs work*, and Ctrl+. for *Unaffected*.

   | Link | Reason | Verdict | What it opens |
   |-|-|-|-|
   | REQ-1 → DES-1 | Accept at most 10 mL. | Needs work | DES-1 → SG-1 |
   | REQ-1 → DES-2 | | Unaffected | |
   | DES-1 → SG-1 | Cut at 11 mL. | Needs work | SG-1 → TST-1 |
   | SG-1 → TST-1 | | Unaffected | |

4. The page says "The change goes no further". Press **Read the report and sign off**. The report
   has 4 of 4 links judged and 2 items cleared, and its rework list has these two entries.

   | Item | Reason | Where it came from |
   |-|-|-|
   | DES-1 | Accept at most 10 mL. | From REQ-1 |
   | SG-1 | Cut at 11 mL. | From DES-1, after the change to REQ-1 |

You can now sign the report, print it, or download it as CSV. When you later reword DES-1, its link
comes back to the queue, so that you can rule the work *Done*.

## What is proved and what is only tested

The page is written in Stet, whose compiler proves claims about a program. The proofs cover the
review as the page holds it: which links are asked about, when an item is cleared, which wording
a verdict covers, what's on the rework list, and what blocks sign-off. They also cover asking before
a review is erased or replaced. Each group of rules below says which of its rules are proved.

Everything else is only tested. **That includes reading a pasted table,** so no proof protects
an item or a link that was misread. It also includes all that's drawn, printed or downloaded, and
that a verdict or a signature goes with what was really on her screen. A proved rule about changing
a review doesn't cover Undo, Redo or opening a file, which put a whole review in place of another.
Nothing is proved about speed, or about a step that crashes.

The tests work the page in a browser, and cover the steps above, two tabs at once, a phone's screen,
printing, and a review of 2,000 items. They also compare a review with a plain model of the rules
after every move of generated sessions. Those begin with up to seven items, and reword, add, remove,
restore, relink, import, judge, pass in one go, take back and sign.

`stet prove --thorough` checks the proofs, and `stet test --thorough --scripts` runs the tests.

## The rules

They use these words.

- A *link* runs from an upper item down to one that follows it. An item's links are those that it
  has now, and those that it had when the review began.
- A link is *lost* if the review began with it, and it has been dropped or its lower item removed.
- An item is *changed* if it was reworded, added or removed, compared with when the review began, or
  while a *Needs work* stands against it.
- A verdict *stands* until it *lapses* or is taken back. The *record* has every verdict either way.
- *Done* and *Not needed* are the verdicts that close a finding. In every other rule they count as
  *Unaffected*.

### Which links are asked about

These rules are proved.

- **A link is asked about in just four cases.** Its upper item is changed, or it's lost, or it has a
  finding, or it runs from a safeguard to a reworded or newly linked test. So a change travels down,
  and no other new link from an unchanged item is asked about. A safeguard that's moved is asked
  about through the link that it dropped, and an item with no links is removed with no verdict.
- **A card has everything that led to it.** That's each *Needs work* against the upper item, each
  one against the items above those, and so on, with their reasons. It has no others.
- **An item is cleared only when every link to it from a changed item is ruled *Unaffected*,** and
  so is every lost link to it, which accepts that loss. It isn't cleared while it has a finding
  that's To check, or if it was removed. Otherwise it's cleared once all the links to it that are
  asked about are ruled so.

It's only tested that the queue and each card run from the top down.

### Verdicts

These rules are proved.

- **A verdict is refused just when** its link isn't waiting, its card or the finding on it is out of
  date, the card doesn't offer it, or it's *Needs work* or *Not needed* with no reason. Otherwise
  it's kept, provided that the links have no circle. No review has either of those two without its
  reason.
- **A verdict covers the exact wording seen.** It stands only while both ends of its link, and each
  item above them on its card, read as they did then.
- **A verdict lasts** at least until an item on its card is reworded, relinked or removed, a new
  *Needs work* joins its card, or it or a verdict on its card is taken back.
- **The record loses nothing.** A verdict that lapses or is taken back goes into it once, word for
  word, and is never changed after that. The list that's made for the report has every verdict,
  oldest first.

These rules are only tested.

- **A verdict also lapses** if its link is dropped or restored, or if a *Needs work* above it is
  added or taken away. The page gives the cause. It doesn't come back with its wording, except by
  Undo. It outlasts a change to its items' other links.
- **An edit or an import says beforehand** how many verdicts will lapse, and how many findings will
  become To check. That forecast checks, each time, that the edit keeps every item's kind.

### Findings and the rework list

*Needs work* raises a *finding* on its link. The verdict may lapse, but the finding stays.

| State | When |
|-|-|
| Open | *Needs work* stands on its link. |
| To check | Its link is there or lost, and no verdict stands on it. |
| Done | Another verdict stands, and the work has been done. |
| Not needed | Another verdict stands, and the work hasn't been done. |
| Taken out | Its link was added during the review, and has gone again. |

These rules are proved.

- **A link has a finding just when it has a *Needs work* that wasn't taken back.** The one finding
  has each of those, and the state that the table gives. So no edit, import or verdict makes a
  finding disappear, and taking a verdict back can end only its own link's. The list that's made for
  the report leaves none out.
- **Work has been done just when something differs from the latest *Needs work*.** That's the lower
  item's present wording, or whether it or the link is there. Any difference will do, even an extra
  space. In place of *Unaffected*, the card then offers *Done*, and otherwise *Not needed*.
- **The rework list has just the items with a finding that's Open or To check,** each with all of
  those findings. So one that's Taken out leaves the list unchecked, unless its link returns.

These rules are only tested.

- **A finding's reason is the latest given.** On a card with a finding, *Needs work* reads *Still
  needs work*, and keeps that reason unless she types another. Either way, the finding lists it as
  another reason, with its own time.
- **The card of a finding that's To check** adds the reason, and what has changed in the lower item
  since then. *Done* and *Not needed* have the key of *Unaffected*.
- **A cleared item with a Done finding reads "Reworked",** and still counts as cleared.

### Passing links in one go

When two or more links from a card's upper item are waiting for *Unaffected* or *Needs work*, the
card has a button such as **All 3 unaffected…**, with no key. These rules are proved.

- **A press gives all of its verdicts, or none.** Each is an ordinary *Unaffected*, with the same
  reason and time, and so lapses or is taken back by itself. A press replaces no verdict, and judges
  no other link.
- **A press is refused just when** it has no links, or one of them is from another item, isn't
  waiting, has a finding or is out of date. So each finding that's To check stays as it was.

These rules are only tested.

- **The button counts** the card's own link, those put off with *Later*, and those that are lost. It
  leaves out any link whose finding is To check, and its dialog says so.
- **The dialog shows** the upper item and what led to it, and then each lower item in the queue's
  order, with what was removed or dropped. If another tab changes the links, it shows them as they
  now are, and says so.
- **The reason is optional,** and begins as what she had typed on the card. Cancel changes nothing,
  and the card keeps her typing. A press discards what she had typed on the cards that it judges.
- **One Undo takes back the whole press.**

### Safeguards and signing off

These rules are proved.

- **A signed review has a verdict on every link from a changed item, and on every lost link,** and
  no finding that's To check. It can be signed once every link that's asked about has a verdict, and
  no safeguard blocks it. So it may have rework left, since that list is its result.
- **A safeguard with no valid test blocks sign-off,** even if no change came near it. A valid test
  is still there, still follows the safeguard, and has no finding that's Open or To check. Each link
  to it that's lost, or is from a changed item, is ruled *Unaffected*. So is the link from the
  safeguard, if the test was reworded or newly linked. If a safeguard's only test needs work, it
  therefore has to be reworded or replaced, and then judged, before signing.
- **A removed safeguard blocks sign-off** until every link into it that the review began with is
  ruled *Unaffected*. So one that followed nothing doesn't block, even if it had no test, though the
  links to its tests still wait for verdicts.
- **A signature goes only on the review that was on her screen,** and is refused if that has since
  changed. Changing an item, or taking a verdict back, takes the signature off.

It's only tested that a removed safeguard counts as not covered while it blocks, and then leaves the
count.

### Editing items

These rules are proved.

- **An edit or an import does what its rows ask, or nothing if one has a problem.** Other items keep
  their wording and links, and go only if the import is marked as the whole set.
- **Removing an item removes no other.** If it was added during the review, the links from it go too.
- **No edit changes an item's kind,** or the copy of the items that's kept from when the review
  began. An added item can still be removed, and then added again as another kind.

Which rows have a problem is only tested, apart from a change of kind, and so are these rules.

- **A link or an item that was added during the review can be taken out again,** unasked.
- **Links can't run in a circle,** even by way of a lost one, and only a test can follow a test.
- **IDs are put in capitals,** and a missing kind is taken from a prefix such as REQ, DES, SG or TST.
- **A new ID is refused if it only looks like another,** by a dash, an unseen character or the way a
  letter is encoded. Lookalike letters from another alphabet aren't noticed.
- **The order of an item's links means nothing,** so an import that only reorders them lapses no
  verdict and leaves a signature on.
- **A change of spacing alone is a rewording,** and reads "Only the spacing changed." wherever it's
  marked. Beside a change of words, a blank line has no mark of its own.
- **While text is left in an item's Follows field, Save saves nothing, and says why.** Enter on
  whole IDs, one or several, adds exactly those, unless she has moved to another suggestion. A
  removed item's ID counts, as it does in a table. Any other text is a search, where Enter picks the
  marked suggestion if there is one. So REQ-9 finds REQ-90, if there's no REQ-9.

### Reading tables

A table can be spreadsheet cells, CSV or a Markdown table. All of these rules are only tested.

- **With both Wording and New wording,** an import reads New wording wherever it isn't empty, and
  Wording elsewhere. Starting a review reads Wording, and warns of the other. Text and Description
  are other headings for Wording.
- **Rows with no headings** have an ID and its wording, or else ID, Kind, Wording and perhaps
  Follows. If any begins with a bar, they're from a Markdown table, and read as they do without its
  outer bars.
- **A table with no column for links leaves them alone,** and an empty Follows cell drops them.
- **Text in a column that isn't read is warned of,** or refused if its row is longer than the
  headings.
- **A range of links is refused,** as are any dashes or colons that stand alone after an ID on the
  same line of a cell. Before a line's IDs, a hyphen is a bullet, and by itself it means no links.
- **With bars or tabs, a quoted cell can't hold both a line break and that separator,** since it may
  have taken in other rows. It's refused at the line where it begins. In a table of bars, `\|` is a
  bar in the wording, and not a separator.

### The report

All of these rules are only tested.

- **A change has *reached* an item** if it led to any verdict of a finding there that's Open, To
  check or Done, and then isn't said to have stopped there. A finding's verdicts are each *Needs
  work* in it, and the closing verdict that stands. A change led to one only if it had been made by
  then. For a lost link further up, that goes by the verdicts' times.
- **The report lists every finding and every change,** even the removal of an item with no links. A
  change that's since been put back isn't listed, though its findings are.
- **What's lost is marked.** A removed item is marked as such on the rework list, whose download
  gives its kind as in "Safeguard (removed)". The Verdicts download has a column that says what was
  removed or dropped.
- **The Findings download has a row for each finding,** with its reasons on lines of one cell. A
  wording is blank there if the item was removed.
- **Long text wraps,** to fit upright Letter and A4.

### Keeping a review

The browser keeps one review, of up to about 5 MB, and the ⋯ menu saves it to a file. These rules
are proved.

- **A review is erased only after a yes in a dialog.** Another is opened only after a yes, or after
  a check has found that the browser keeps none.
- **No change is saved without a check for another tab's work that this one hasn't heard of,** which
  found none, or else a yes to replacing it. That includes Undo, Redo, erasing and opening a review.

Those two checks are only tested, and so are the words of each dialog, and the rules below.

- **The page says so if it can't save.** It doesn't keep typing that hasn't been saved, but the
  browser asks before it's closed or reloaded over that, or over a failed save.
- **The page asks before the example or a saved review replaces pasted items.**
- **Tabs share the one review,** and each shows what another saves, until a save of its own fails.
  From then it shows its own review. If another tab has saved since, every change asks first, in a
  dialog that says what would be lost. Nothing is asked if the other tab only erased the review.
- ***Keep it* changes nothing in either tab,** and keeps her typing. Reloading then shows the other
  tab's review, and loses what this one couldn't save.
- ***Replace it* makes the change, and saves this tab's review.** If that fails too, the yes holds
  until the other tab saves again. If the other saves while the dialog is open, it asks again.

### Opening a saved review

**A review is checked each time that it's read,** from the browser or from a file. It's refused
unless its verdicts fit their cards and have their reasons, its findings fit its record, its items
have kept their kinds, and any signature is on a complete review. It's also refused if its links
repeat, lead nowhere or run in a circle, even by way of removed items. Nothing else that the page
would refuse is looked for, such as a blank name, or a design that follows a test.

It's proved that **bringing an earlier version's review up to date keeps every verdict, the record
and the items,** and that its signature stays just when the review is still complete. These rules
are only tested, and so is that the earlier version's text is read as it was written.

- **An older review gets its findings from its record.** An *Unaffected* that stands in it closes
  its link's finding, as Done or Not needed, even with no reason, and is still named *Unaffected*.
- **If it was signed, and now has a lost link waiting or a finding To check,** it opens unsigned,
  and says why until it's signed again.
- **Any file that's refused** gets "That file can't be opened as a review." A kept review that can't
  be read can be saved to a file as it is, for a programmer to mend.

## Known limits

- **The record isn't an audit trail, and a signature is only a typed name.** There are no accounts.
  A verdict doesn't say who gave it, a signature that's taken off isn't recorded, and Undo erases
  what it undoes. A signed file is easy to alter: replace a wording throughout it in a text editor,
  and it opens still signed.
- **Stet's pages are experimental,** and this one has only been tried in Chromium.
- **"Traces to" is read as Follows,** as are Links, Parent, Upstream, Depends on, Implements and
  Verifies. If such a column points down, its links are taken backwards with no warning, and a
  changed requirement reaches nothing.
- **In CSV, a quote that's left open can make the rows down to the next quote part of one wording.**
  That's so with commas or with semicolons.
- **A pasted cell can lose quote marks.** One that begins with `'+`, `'-`, `'=` or `'@` may lose the
  apostrophe, and one that's wholly in double quotes loses those, even in a table of bars.
- **Of several files that are dropped together, only the first is read,** with no warning.
- **Typing may be lost when another tab starts, erases or changes the review,** and a file that's
  loaded into a field replaces what was in it.
- **Passing links in one go doesn't warn of typing on their other cards,** and Undo doesn't bring
  that back.
- **Remove doesn't say beforehand** that verdicts will lapse, or that the signature will come off.
- **Restore brings back the wording that the review began with,** and not the latest.
- **Ctrl+Z does nothing straight after a verdict that was given by its key,** since the caret is in
  the next card's reason. The Undo button works.
- **A failed save's notice doesn't return once it's dismissed,** though later changes fail too, and
  the report may read "Signed off".
- **A small review can fill the browser,** since each verdict keeps all that its card showed. One of
  191 items did, with 40 requirements above one design and 150 tests below it.
- **An older copy of this page can't read what this one saves.**
- **A verdict is slow if one item has many links on both sides.** With 500 above and 1,000 below,
  each took 5 to 8 s, and with 300 on each side, under a second. In an ordinary review of 2,000
  items, a verdict took about 70 ms, about 80 ms with 300 findings, and up to 185 ms with 1,600.
  Passing 400 links in one go took about 0.2 s, and 1,999 about 0.6 s.
- **The downloads put an apostrophe before what a spreadsheet might run,** such as "-20 °C" or each
  line of a list of dashes, even under "as seen". The page reads them back without it.
- **The items download can't always start the next review.** It's refused if an item still follows
  one that was removed.
- **A report that nearly fills its last sheet can print a blank one after it.**

## The code

| In `site/src` | What it has |
|-|-|
| `rules/` | The rules, with no page in them. Begin at `trace`, `questions`, `findings` and `review`. |
| `rules/promises` | What's proved of every review. Claims about a change stand beside its code. |
| `rules/trails`, `rules/grounds` | The lemmas that those claims rest on. None of this runs. |
| `rules/sheet` | The reader of tables, with `cells`, `columns` and `id_list`. |
| `rules/older_reviews` | What earlier versions of the page saved. |
| `desk`, `updates` | The open review, and every change that the page makes to it. |
| `undo_steps`, `other_tab` | Undo and Redo, and the question about another tab's work. |
| `agenda`, `place`, `session` | The rest of the page's state. |
| `views/` | The screens, each with its styles. |
| `steps.tests` | The steps that the page tests share. The plain model is `rules/plain.tests`. |

`stet release` writes the site to `site/dist`.

The page uses Stet's look, data table, prose comparison, zoomable frame, undo, uploads, icons,
dialogs, toasts, tabs, menus, shortcuts and multi-select. It leaves out `tree_view`, since an item
can follow several others, and `panes`, since the card and the map stack on a narrow screen. The
findings are a list and not a data table, since each has several reasons and wordings, and all have
to print. The links to pass in one go are a list too, drawn as on a card, since sorting, a search or
pages would lose the queue's order or hide links that the press judges.
