# Reviews

## 2027-01-09, of 0e2a042

Everything here was seen in the built page, in Chromium. "The ticket's table" is the one in
TICKET.md that begins with REQ-1, "A bolus is at most 25 mL."

**Tried, and found right:** 889 random moves through the page (imports, verdicts, passing in one go,
taking back, Undo and reloads), compared with a separately written model. Also double clicks, keys
pressed over a dialog, the marks on 23 awkward rewordings, numeric IDs and odd characters, saving,
erasing and reopening a review, a file cut short, and printing 1,999 verdicts. No proved rule
failed. Three of the five bugs are in reading tables.

### Bugs, worst first

**1. A range in Follows loses the links inside it, with no warning.** Start with this table, and
reword REQ-2 to "A bolus takes five minutes."

    ID    | Kind        | Wording                   | Follows
    REQ-1 | Requirement | A bolus is at most 25 mL. |
    REQ-2 | Requirement | A bolus takes a minute.   |
    REQ-3 | Requirement | Every dose is logged.     |
    DES-1 | Design      | The dose screen.          | REQ-1 - REQ-3

- *Right:* the cell is refused, as `REQ-1 – REQ-3`, `REQ-1 to REQ-3` and `REQ-1..REQ-3` are, or else
  DES-1 follows all three. SPEC.md has every changed requirement followed to its consequences.
- *Seen:* the table is accepted "with 2 links". The change opens no link, the report says of REQ-2
  "Nothing follows it.", and the review can be signed.

**2. An unclosed quote can swallow whole rows, a safeguard among them.** Start with this table,
reword REQ-1, and rule its one link *Unaffected*.

    | ID    | Kind        | Wording                       | Follows |
    |-------|-------------|-------------------------------|---------|
    | REQ-1 | Requirement | Warn of a low battery.        |         |
    | DES-1 | Design      | "Low battery is shown at 10%. | REQ-1   |
    | SG-1  | Safeguard   | A buzzer sounds.              | REQ-1   |
    | DES-2 | Design      | The screen is at least 5"     | REQ-1   |

- *Right:* four items, or a refusal. Each line of a Markdown table is a row, and SG-1 has no test,
  so SPEC.md has it block sign-off.
- *Seen:* two items, and no warning. The lines of SG-1 and DES-2 become part of DES-1's wording. The
  report says "This review has no safeguards.", and the review can be signed. Cells with tabs
  between them lose the same rows.

**3. One long link in a reason takes two columns off the printed record.** With the ticket's table,
reword REQ-1, and rule REQ-1 → DES-1 *Unaffected* with the reason below. Reword REQ-1 again, finish
the review, sign it, and print the report on upright Letter paper.

    See https://docs.example.com/sites/PumpProgram/Shared%20Documents/Risk%20Management/Dosing/Bolus_Limit_Rationale_Rev_C.docx

- *Right:* "Every verdict" has When and Standing, as it does with a short reason. The printed report
  is the vendor's evidence.
- *Seen:* both columns are missing from every row, on every page. So that table gives no verdict's
  time, and doesn't say why any lapsed. A link of 80 characters still fits, and the Verdicts
  download is whole.

**4. A verdict takes 5 seconds when one item has many links on both sides.** Start with 500
requirements, one design that follows them all, and 1,000 tests that follow the design. Reword one
requirement, rule its link *Needs work*, and go on through the queue.

- *Right:* well under a second. README.md gives about 70 ms for a review of 2,000 items, and this
  one has 1,501.
- *Seen:* each verdict holds the page up for 5 to 8 s, so a hundred take over eight minutes. Even
  starting the review takes 5 s. With 300 links on each side, a verdict takes under a second.

**5. Wording that begins with a quoted sign loses its first character.** Paste spreadsheet cells,
with tabs between them, in which REQ-1 is `'+' raises the dose by 0.1 mL.` and DES-1 follows it.

- *Right:* the wording as pasted, since a verdict covers the exact wording.
- *Seen:* it reads `+' raises the dose by 0.1 mL.`, with no warning. `'-'`, `'='` and `'@'` go the
  same way. Importing the same sentence as `REQ-1 | '+' raises the dose by 0.1 mL.` keeps the quote,
  so it counts as a rewording and opens the link.

### For the owner to decide

README.md names most of these, and each could hurt a user.

- **Should a failed save stay on the screen?** 2,000 items of 240 characters pass the browser's
  limit at the second "All 1,999 unaffected…". The page says so once. After *Dismiss*, further
  changes fail with no notice, and the report reads "Signed off". The browser does ask before a
  reload, which then loses those verdicts and the signature.
- **Should an untested safeguard be removable with no verdict?** One that follows nothing blocks
  sign-off until she presses Remove. Then the review can be signed with 0 of 0 links judged, though
  SPEC.md says that it "always blocks completion". The report does list the removal.
- **Should dropping a new link end its finding?** Add REQ-3, have DES-2 follow it, rule that *Needs
  work*, and drop the link. DES-2 leaves the rework list unchecked, as Taken out, and the review can
  be signed while nothing follows REQ-3.
- **Should a reworded design be checked against its requirement?** With the ticket's table, DES-1
  can become "up to 250 mL" and be signed off, without ever being shown beside REQ-1's 25 mL.
- **Is it enough that a signed file is easy to alter?** Replace every "25 mL." in one with "250 mL."
  in a text editor, and it opens still signed. That takes no care, and the message for a bad file
  ("or it has been altered") suggests that it would be noticed.
- **Should passing in one go warn of typing on other cards?** Type "Must accept 10 mL", press
  *Later*, and pass all three from the next card. The dialog doesn't show that note, its link is
  ruled *Unaffected*, and Undo doesn't bring the note back.
- **Should Restore bring back the latest wording?** Reword TST-2, remove it and restore it. It comes
  back as it was when the review began.
- **Should the items download be able to start the next review?** Remove REQ-2, accept the loss, and
  download the items. That file is refused: "DES-3 follows REQ-2, but there's no such item."

## 2027-01-09, a second review, of efa1e8e

The code is the same as above. This looks where that review didn't, and doesn't repeat what it
found. Everything here was seen in the released page, in Chromium.

**Tried, and found right:** 176 random reviews made in four older builds of the page (08e49a8,
4431a93, 82eb5ab and 3d19f9d), each opened from the browser and from its file. All kept every
verdict, and each signature stayed or was explained. Also taps, double taps and swipes on an
emulated phone, killing the browser after a verdict and after erasing, going Back after another
tab's verdict, reopening a 21 MB file, pasting cells with a picture of them on the clipboard,
rewording all of 2,000 items at once, a chain of 3,000 items, and a wording of 8,000 words. A real
phone and other browsers weren't tried.

### Bugs, worst first

**1. After a failed save, Undo erases what another tab has saved, even a whole other review.**

1. In tab A, start with one requirement and 1,999 designs that follow it, each of 240 characters.
   Reword the requirement, and pass all 1,999 links in one go.
2. Reword it again, rule one link *Unaffected*, and pass the rest. The page says that it couldn't
   save.
3. Open tab B, and rule a link *Needs work*. That's saved.
4. Go back to tab A, and press Undo.

- *Right:* B's verdict is kept, as it is when A's saves have worked. README.md has a review erased
  "only after a yes in a dialog", and says that only typing may be lost to another tab.
- *Seen:* the verdict and its finding are gone from both tabs and from the browser's storage, with
  no notice. B's Undo is disabled. If B instead starts another review in step 3 and works on it, A
  goes on showing the old one, and its Undo puts that in place of B's whole review, unasked.

**2. An ID that's typed into Follows is thrown away on Save, with no warning.** With the ticket's
table, edit DES-2, type `REQ-2` in Follows, and press Tab. The field still reads REQ-2. Press Save,
and then reword REQ-2.

- *Right:* DES-2 follows REQ-2, or the dialog stays open and says that it has to be picked. SPEC.md
  has every changed requirement followed to its consequences.
- *Seen:* the dialog closes as if it had saved, and there's no link. Only REQ-2 → DES-3 is asked
  about, and the review can be signed with DES-2 "Not reached". In **Add an item**, typing
  `REQ-1, REQ-2` there, as in a table, and pressing Enter saves an item with no links.

**3. Of two files that are dropped together, the second is left out, with no warning.** Drop both of
these on "Or bring your own items". Start the review, reword REQ-1, and rule its link *Unaffected*.

    ID,Kind,Wording,Follows
    REQ-1,Requirement,A bolus is at most 25 mL.,
    DES-1,Design,The screen accepts 25 mL.,REQ-1

    ID,Kind,Wording,Follows
    SG-1,Safeguard,The motor is cut at 26 mL.,REQ-1

- *Right:* both are read, or the page says that it took only one. SG-1 has no test, so SPEC.md has
  it block sign-off.
- *Seen:* the first file fills the field, and the count under it is the only sign. The report says
  "This review has no safeguards.", and the review can be signed. The field does say "drop one here".

**4. Typing a whole ID in Follows and pressing Enter can link another item.** Start with REQ-12 down
to REQ-1, newest first, and a DES-1 that follows REQ-5. Edit DES-1, type `REQ-1` in Follows, and
press Enter.

- *Right:* REQ-1 is added, since that's its exact ID.
- *Seen:* REQ-12 is added, though its tag shows that before she saves. With REQ-120 down to REQ-1,
  typing `REQ-1` brings up 30 other items, and REQ-1 isn't among them.

### For the owner to decide

- **Should a "Traces to" column be read as Follows?** In many trace tables it points down. With the
  headings `ID | Wording | Traces to`, and DES-1 in REQ-1's row, the link is taken backwards with no
  warning. Rewording REQ-1 then opens nothing, the report says "Nothing follows it.", and the review
  can be signed. README.md doesn't name that heading.
- **Should a small review be able to fill the browser?** Take 40 requirements, one design that
  follows them all, and 150 tests of it, each of 25 words. Reword the 40, rule each *Needs work*, and
  pass the tests. That takes 2.8 MB. Reword one again and do the same, and the save fails, at 191
  items. README.md's "about 5 MB" and its figures for 2,000 items suggest far more room.
- **Should Ctrl+Z undo a verdict that was given by its key?** Straight after Ctrl+. it does nothing,
  since the caret is in the next card's empty reason, so a slip stands. It works after a click.
- **Should Remove say what it will undo?** An edit says beforehand what will lapse, and that the
  sign-off will come off. In a signed review, removing REQ-1 lapsed its three verdicts and took the
  signature off in one press, with no such warning. Undo is still offered.
- **Should the downloads add apostrophes to wording?** "-20 °C storage" is given as
  "'-20 °C storage", and so is each line of a list that begins with "-", even under "as seen". That
  keeps a spreadsheet from running it, and the page reads it back rightly, but README.md doesn't say
  so. A cell that's wholly in quotes, such as `"OCCLUSION"`, also loses them when it's pasted, even
  in a table of bars.
