# Reviews

## 2027-01-09, of 0e2a042

Everything here was seen in the built page, in Chromium. "The ticket's table" is the one in
TICKET.md that begins with REQ-1, "A bolus is at most 25 mL."

**Tried, and found right:** 889 random moves through the page (imports, verdicts, passing in one go,
taking back, Undo and reloads), compared with a separately written model. Also double clicks, keys
pressed over a dialog, the marks on 23 awkward rewordings, numeric IDs and odd characters, saving,
erasing and reopening a review, a file cut short, and printing 1,999 verdicts. No proved rule
failed. Three of the five bugs are in reading tables.

### Bugs, worst first

**1. A range in Follows loses the links inside it, with no warning.** Start with this table, and
reword REQ-2 to "A bolus takes five minutes."

    ID    | Kind        | Wording                   | Follows
    REQ-1 | Requirement | A bolus is at most 25 mL. |
    REQ-2 | Requirement | A bolus takes a minute.   |
    REQ-3 | Requirement | Every dose is logged.     |
    DES-1 | Design      | The dose screen.          | REQ-1 - REQ-3

- *Right:* the cell is refused, as `REQ-1 – REQ-3`, `REQ-1 to REQ-3` and `REQ-1..REQ-3` are, or else
  DES-1 follows all three. SPEC.md has every changed requirement followed to its consequences.
- *Seen:* the table is accepted "with 2 links". The change opens no link, the report says of REQ-2
  "Nothing follows it.", and the review can be signed.

**2. An unclosed quote can swallow whole rows, a safeguard among them.** Start with this table,
reword REQ-1, and rule its one link *Unaffected*.

    | ID    | Kind        | Wording                       | Follows |
    |-------|-------------|-------------------------------|---------|
    | REQ-1 | Requirement | Warn of a low battery.        |         |
    | DES-1 | Design      | "Low battery is shown at 10%. | REQ-1   |
    | SG-1  | Safeguard   | A buzzer sounds.              | REQ-1   |
    | DES-2 | Design      | The screen is at least 5"     | REQ-1   |

- *Right:* four items, or a refusal. Each line of a Markdown table is a row, and SG-1 has no test,
  so SPEC.md has it block sign-off.
- *Seen:* two items, and no warning. The lines of SG-1 and DES-2 become part of DES-1's wording. The
  report says "This review has no safeguards.", and the review can be signed. Cells with tabs
  between them lose the same rows.

**3. One long link in a reason takes two columns off the printed record.** With the ticket's table,
reword REQ-1, and rule REQ-1 → DES-1 *Unaffected* with the reason below. Reword REQ-1 again, finish
the review, sign it, and print the report on upright Letter paper.

    See https://docs.example.com/sites/PumpProgram/Shared%20Documents/Risk%20Management/Dosing/Bolus_Limit_Rationale_Rev_C.docx

- *Right:* "Every verdict" has When and Standing, as it does with a short reason. The printed report
  is the vendor's evidence.
- *Seen:* both columns are missing from every row, on every page. So that table gives no verdict's
  time, and doesn't say why any lapsed. A link of 80 characters still fits, and the Verdicts
  download is whole.

**4. A verdict takes 5 seconds when one item has many links on both sides.** Start with 500
requirements, one design that follows them all, and 1,000 tests that follow the design. Reword one
requirement, rule its link *Needs work*, and go on through the queue.

- *Right:* well under a second. README.md gives about 70 ms for a review of 2,000 items, and this
  one has 1,501.
- *Seen:* each verdict holds the page up for 5 to 8 s, so a hundred take over eight minutes. Even
  starting the review takes 5 s. With 300 links on each side, a verdict takes under a second.

**5. Wording that begins with a quoted sign loses its first character.** Paste spreadsheet cells,
with tabs between them, in which REQ-1 is `'+' raises the dose by 0.1 mL.` and DES-1 follows it.

- *Right:* the wording as pasted, since a verdict covers the exact wording.
- *Seen:* it reads `+' raises the dose by 0.1 mL.`, with no warning. `'-'`, `'='` and `'@'` go the
  same way. Importing the same sentence as `REQ-1 | '+' raises the dose by 0.1 mL.` keeps the quote,
  so it counts as a rewording and opens the link.

### For the owner to decide

README.md names most of these, and each could hurt a user.

- **Should a failed save stay on the screen?** 2,000 items of 240 characters pass the browser's
  limit at the second "All 1,999 unaffected…". The page says so once. After *Dismiss*, further
  changes fail with no notice, and the report reads "Signed off". The browser does ask before a
  reload, which then loses those verdicts and the signature.
- **Should an untested safeguard be removable with no verdict?** One that follows nothing blocks
  sign-off until she presses Remove. Then the review can be signed with 0 of 0 links judged, though
  SPEC.md says that it "always blocks completion". The report does list the removal.
- **Should dropping a new link end its finding?** Add REQ-3, have DES-2 follow it, rule that *Needs
  work*, and drop the link. DES-2 leaves the rework list unchecked, as Taken out, and the review can
  be signed while nothing follows REQ-3.
- **Should a reworded design be checked against its requirement?** With the ticket's table, DES-1
  can become "up to 250 mL" and be signed off, without ever being shown beside REQ-1's 25 mL.
- **Is it enough that a signed file is easy to alter?** Replace every "25 mL." in one with "250 mL."
  in a text editor, and it opens still signed. That takes no care, and the message for a bad file
  ("or it has been altered") suggests that it would be noticed.
- **Should passing in one go warn of typing on other cards?** Type "Must accept 10 mL", press
  *Later*, and pass all three from the next card. The dialog doesn't show that note, its link is
  ruled *Unaffected*, and Undo doesn't bring the note back.
- **Should Restore bring back the latest wording?** Reword TST-2, remove it and restore it. It comes
  back as it was when the review began.
- **Should the items download be able to start the next review?** Remove REQ-2, accept the loss, and
  download the items. That file is refused: "DES-3 follows REQ-2, but there's no such item."
