# Hide Planner

Hide Planner is a web page for a workshop that cuts leather bags out of irregular hides. The cutter
traces each hide, marks its zones and scars, and lays an order's pieces on it. The page accepts or
refuses each piece, groups the pieces into bags, and says what is missing. It records the source hide
of every piece that is cut, so each finished bag can be traced to its skins.

It has no server, and saves the work in the browser. It is written in Stet, whose pages are
experimental, and it has only been tried in Chromium.

## From the sample to a passport

Start the page with this command, which needs Node 22.15 or later, and open http://127.0.0.1:8080.

    stet run --watch

A first visit shows a sample order on the Layout screen, whose tally is "1 cut · 1 complete · 8 to go".

1. Click the red Flap. The page says "A blemish would show", so no bag has that piece.
2. Press **Lay out the rest**. The page says "Laid 43 pieces. Every bag is complete."
3. Under Padma tote, press **Cut** beside Bag 1, and then **Record as cut**. The page says "Recorded as
   B-0002."
4. Go to **Records**, and click the tag **B-0002**. The bag's passport opens. It says that the bag is
   finished, and maps its six pieces on H-01, which came from "Savar tannery, lot 41".

For your own work, choose **Start an empty workshop** from the **Workshop** menu. Enter the styles and
quantities on **Order**, and trace and mark each hide on **Hides**. On **Layout**, lay the pieces, print
each hide's sheet, and press **Cut this hide** once you have cut it. Press `?` for the keys. Download a
backup from the Workshop menu now and then, since only this browser has your records.

## The rules

A piece's *face* is all of it but its hidden margin. A bag is *new* until one of its pieces is cut, and
*open* from then until it is finished or given up. An accepted piece that no bag needs is *spare*. An
*edit* is any change but Undo, Redo, opening a backup or starting afresh.

### What must always hold

1. A piece is accepted only if its whole face lies on leather of the required grade or better.
2. A bag is complete only if it has all its pieces, and the visible ones are of one shade. It is finished
   only if they are also all cut and unspoiled.
3. No piece ever belongs to two bags.
4. No edit moves a cut piece, changes its bag or drops it from the records, even if it is spoiled.
5. Cut never gives out a serial that has been on record in this browser.
6. No new hide goes into stock without a source and a shade that the cutter gave.
7. The printed list gives each piece the bag that the page has it in.
8. Cutting or spoiling takes no uncut piece out of its bag, and renames no bag.
9. An open bag takes no other bag's piece, even if there is no room for a new one, unless that piece is
   taken off its hide and laid again.
10. Laying or moving a piece by hand turns no open bag to another shade, unless it leaves all of that
    bag's visible pieces refused.
11. Choosing a shade moves no piece, and takes none off its hide.

### Pieces and hides

- A blemish or poorer leather may lie in a margin. A hole, the hide's edge or another piece may not, and
  two uncut pieces that overlap are both refused.
- A piece inside the bag may be of any shade, but its face is inspected like any other.
- A margin has its width along every side, and comes to a point at a corner. At a corner that is sharper
  than 60°, the point is cut off at the margin's width.
- A zone can only lower the hide's grade, and where zones overlap, the poorer one counts.
- A piece that has to be firm, or to give, may be 15° off. It has to suit the line of every stretchy patch
  that it touches, and the hide's own line too unless it is wholly inside one patch.
- A stroke of Blemish or Hole makes one mark, of the leather within about 6 mm of it. If its ends are no
  further apart than a quarter of its length, not counting wobbles of under 6 mm, it is a loop. Its ends
  are then joined by a straight line, and all that it goes round is marked too. A hollow in the loop's
  side stays sound, unless its mouth is under about 3 mm.
- The table is 3 by 2.2 m. An outline covers a millimetre square if it goes round that square's middle.
- A source can't be blank or only spaces. A hide that an earlier version saved without one can still be
  cut, and its source can be filled in once, even after a cut.
- Once a hide has been cut from, its shade, outline and source are fixed, and it is put away rather than
  removed.
- When a marked hide is traced again, the page asks whether to keep the marks where they are or clear
  them, as one Undo step with the outline. Its pieces stay, and are inspected afresh. If the hide has
  left the stock meanwhile, the tracing can be added as a new one.

### Cutting and open bags

- **Cut this hide** cuts each of the hide's pieces that is in a bag. A bag's own **Cut** needs the bag to be
  complete, and cuts what remains of it. Each piece has its own date.
- A bag gets its serial with its first cut piece, and several get theirs in the order that the page lists
  them. Each takes the number after the highest that has been on record here, which includes the sample's
  B-0001. A backup carries that number, and nothing lowers it, so the run may have gaps. Redo brings a bag
  back with its own serial.
- New bags may be grouped afresh after any change but a cut or a spoiled piece. Rule 8 and open bags come
  before completing as many bags as possible.
- A newly laid or spare piece goes to an open bag that is missing it before any other, lowest serial first.
- An open bag may take a piece that a bag with nothing cut has let go of, since it is then spare. A bag
  lets go when the quantity is lowered, or when spare pieces of another shade fill it better.
- A refused piece stays its bag's while that bag is missing it. If an open bag has taken another in its
  place, it keeps whichever was laid first. It keeps the new one, though, if that is of another shade, or
  if another open bag is missing such a piece.
- An open bag counts toward its own order. It keeps that order's customer and its own patterns, whatever
  becomes of the quantity, the style or the order, and one from an earlier order is named by its serial.
  Its laid pieces outlast a change of style, but starting the next order takes off all uncut pieces.
- A spoiled piece stays on record with its date, and its leather stays used. Its bag is open again under
  the same serial. If a spare piece takes its place, the page says which hide to print again.
- Giving up an open bag frees its uncut pieces and spoils its cut ones. The bag stays in Records, takes no
  more pieces, and no longer counts toward its order.
- A name such as "Teesta pouch 2" never means two bags of one order, even after a bag is given up or a style
  is replaced. So a style can't have another's name, whatever its capitals and spaces.
- **Lay out the rest** serves open bags first, then the styles that are ordered in a shade, and then those in
  Any, each in the page's order. It lays whatever fits for an open bag, and all or nothing for a new one.

### Shades

- There are ten shades, and hides of the same shade match. Each style is ordered in Any, or in one shade,
  whether that is in stock or not. A visible piece of another shade is then spare.
- A style's shade can be changed at any time, as one Undo step, and it outlasts a change of quantity or
  patterns. The next order starts with Any, and so does a backup that names no shade.
- An open bag goes by its own order's shade. Once its style is removed or the next order has started, that
  shade can't be changed.
- A bag that has an unspoiled, cut, visible piece stays in that piece's shade, whatever is ordered.
- If the last such piece is spoiled, the bag keeps the shade of its laid, visible pieces until they are all
  taken off or refused, or the style's shade is changed. It then goes over to the ordered shade, and
  doesn't go back if a refused piece is accepted again.
- A bag that was begun in another shade still counts toward its order, and its row says so while it is
  open. To have it made in the ordered shade, give it up.
- **Lay out the rest** tries no other shade for a bag that must have one, and names each shade that it found
  no room in. It may change an open bag's shade only if the bag is ordered in Any, and has no unspoiled,
  cut, visible piece.

### Printing and searching

- The sheet numbers a hide's uncut pieces from 1, in type of at least 2 mm on A4 or Letter with margins of
  up to 15 mm. A piece's words stay too if there is room.
- A list in 3.2 mm type gives each number's part, and its bag, "Spare" or "Refused". Each of its sheets
  names the hide. Printing fixes no bag and no number, so **print again after any change.**
- A search of Records lists just the pieces that have all the typed text, unbroken, in one cell, even in a
  hidden column. The CSV has every piece, whatever is searched for.
- A search ignores capitals, accents and extra spaces, and takes ১২ for 12.
- A match may begin or end inside a word, but never inside a number, so `kush` finds Kushtia, and `lot 4`
  doesn't find lot 41. Each of 7.5, 1,200 and 1,20,000 is one number, and any other comma counts as a space.

### Saving and Undo

- Each change is on the disk a moment later, and outlasts a power cut. If it can't be saved, the page says
  so until it is. A photo isn't saved.
- Only Cancel drops a tracing, or a style that is being typed, without asking, and the browser asks before
  it is closed on them. A tracing stays if its outline is refused or the cutter backs out. A half-drawn
  zone is dropped at once by Escape, or by another tool, hide or screen.
- Undo asks before it takes back a cut piece, but not before it takes back Spoiled or Give up. Opening a
  backup or starting afresh replaces the records too, after asking.
- Saved work or a backup isn't opened if a record breaks rule 2 or 3, or doesn't agree with its own status,
  style, pieces, hides or order. Nor is it if the serials don't rise or are above the highest, if two styles
  have one id, or if a hide or a piece has a number that hasn't been given out. A backup is also refused if
  the faces of two cut pieces overlap.
- Saved work that can't be read is kept until you replace it, and **Download a backup** gives it as it is.

## Limits

- A hide's tag can be given out again, after an older backup or an empty start.
- One Backspace too many removes the last mark, and marks that are exactly alike are removed together.
- With 10,000 bags on record, moving a piece takes seconds.
- Cut fails after a backup whose highest serial was set by hand to 9223372036854775807.
- A browser knows only its own serials and those of a backup, so two that both cut can give out the same
  one. So can one browser, if its data is cleared, if it is closed on a cut that couldn't be saved, or if an
  earlier version took that bag off the record.
- If two tabs save at the same moment, the later one wins, and both may give out the same serial.
- A backup isn't signed, so a source, a date or a highest serial that was changed by hand goes unnoticed. Its
  cut pieces aren't inspected again, since their hide may have been marked since.
- Earlier versions of the page can't read what this one saves, or else drop its shades.
- A scar that curls nearly shut, or is gone over several times in one drag, counts as a loop, so mark it in
  two strokes. A ring with a wide gap or a long tail counts as a line, and its inside stays sound.
- **Lay out the rest** and **Find a place** may miss a layout that a cutter would find.
- Printed numbers can run together on refused pieces, and on pieces smaller than 17 by 10 mm on a typical
  goat, 30 by 18 on a cow, 40 by 24 on a buffalo, or 48 by 28 on a hide that fills the table. From number
  100, a piece needs half as much length again.

## What is proved, and what is only tested

`stet prove` proves the claims in site/src/rules for every input, and `stet test` runs the tests. The proofs
cover what the page works out, and not how it reads your clicks or draws its answers.

These things are proved:

- **Inspection (rule 1).** Every uncut piece is judged. It is accepted exactly when its face is on good
  enough leather with no blemish, and all of it is on the hide, is clear of holes and other pieces, and
  stretches the right way.
- **Bags (rules 2 and 3).** Only accepted pieces go into bags, and no piece is in two bags, or twice in one.
  A bag's visible pieces are of one shade. It is complete exactly when it has the right number of each
  part, and finished exactly when those are cut and unspoiled. Its list of missing parts is exact, and no
  piece is spare that a bag could use. Each open bag is listed once, with its own patterns and unspoiled
  pieces, and there is one new bag for each that is left of the order.
- **Shades (rule 11).** If an unfinished bag is ordered in a shade, its visible pieces have that shade, or that
  of a visible piece that was cut for it, even a spoiled one. One in Any is held to no particular shade.
  Choosing a shade changes no piece, record, quantity or other style's shade. Changing a quantity or a
  pattern changes no ordered shade. The next order starts with Any, and as it starts, each open bag keeps
  the shade that was ordered for it.
- **Cutting.** A piece is cut only if it is accepted at that moment, and it gets the date that the page gives.
  **Cut this hide** cuts just the hide's pieces that are in a bag. **Cut** is refused unless the bag is
  complete, and otherwise finishes it and cuts nothing else. A new record has the present order and customer.
- **Records (rule 4).** No edit moves a cut piece, changes its bag or its date, or drops it. No edit deletes a
  hide that has been cut from, or changes its shade, outline or source, except to fill in a blank source.
- **Spoiling.** Any cut piece can be spoiled once, which opens its bag and changes no other record. Only an
  open bag can be given up. All its cut pieces are then spoiled, and no edit changes its record again.
- **Serials and sources (part of rules 5 and 6).** New records take the numbers after the workshop's highest,
  and no edit lowers that. A new hide is refused exactly when its source is blank, and no edit blanks one.
- **The printed list (rule 7).** It has each of the hide's uncut pieces once, numbered from 1, with its own
  bag's name, "Spare" or "Refused".
- **Traceability.** The table in Records has one row for each cut piece, with its bag, order, customer,
  dates, hide, shade and source. No two bags on record share a serial, and no two hides share a tag. The CSV
  has the same cells, except that a `'` may be added to stop a spreadsheet from changing one, such as 007.
- **Backups.** An earlier version's bags keep their serials and pieces as they are read. No edit can make
  records that fail the checks on saved work, and the check for overlapping faces finds every such pair.

Rule 8 is **checked on every call**, and isn't proved. If a cut or a spoiled piece would break it, that step
fails and saves nothing, so the proofs about cutting and spoiling are of steps that pass this check.

These things are only tested:

- Rules 9 and 10, and that every step passes rule 8's check, are tested on generated days of work. So is
  which open bag gets a new piece. That as many bags as possible are completed is tested on generated layouts.
- The outlines of pieces, margins and marks, which the proofs start from, are compared with independent
  measurements on generated shapes. A margin is right to within 1.5 mm, and a stroke's mark to within 2 mm.
- Tests cover when a bag stops following a spoiled piece's shade, and that it keeps its ordered shade and its
  patterns through later work. They also cover how many bags are left to make, and each bag's name.
- Tests cover that **Cut this hide** records each piece under the bag on its sheet, the order in which bags
  get their serials, and that the highest serial outlasts Undo, backups, an empty start and a reload.
- **Lay out the rest** and **Find a place** only propose places, and their pieces are inspected like any
  other. The largest order in the tests is 60 bags on 20 hides.
- The printed sheet is measured under Chromium's print styles. Its colors, and the hide's name on each sheet
  of a long list, have only been looked at in a PDF, and never on paper.
- Saving is tested through a simulated power cut, a full device and damaged data. Tests also cover that an
  earlier version's bags keep their dates, orders and customers.
- All else that the page shows and does is only tested, including the search, the forms, tracing, the
  pieces that Give up frees, Undo and its questions, two tabs at once, and the example above.

## The code

The program is in site/src, and its styles are in site/styles. `stet release` writes the site to site/dist.

- rules/ has the geometry, the inspection and the records, with no vars or views. rules/workshop.stet has all
  that is saved and what is always true of it, and rules/workshop/ has a file for each job.
- rules/plan.stet works the bags out afresh after each change. Every edit goes through `Workshop.edited`, in
  rules/workshop/keeping.stet, which first notes who each piece is kept for so that the sheets stay true.
- rules/earlier/ reads what earlier versions saved. state/store.stet saves the workshop, and has its Undo.
- The rest of state/ has the page's vars, views/ draws them, nesting/ searches for places, and sample/ is the
  first visit's workshop.
- The page tests are beside app.stet, and share their steps in driving.tests. rules/fixtures.tests has the
  tests' workshops, and `change`, which makes an edit as the page does.

The page uses Stet's look, data_table, undo, gestures, uploads, icons, dialog, toasts, tabs, menus, tooltips
and shortcuts. It leaves extra/zoomable, which takes a drag for panning where this page needs it for pieces
and tracing. It leaves extra/panes, since the side columns gain nothing from resizing. The printed list is a
plain table, since data_table's pages and sorting have no use on paper, and its head has to name the hide.
