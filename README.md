# Hide Planner

A web page for cutting leather bags out of irregular hides. You trace each hide, mark its zones and
scars, and lay an order's pieces on it. The page accepts or refuses each piece as you move it, groups
the pieces into bags, says what's missing, and records the source hide of every piece that's cut.

It's written in Stet, whose pages are experimental. It has only been tried in Chromium.

    stet run --watch    # serves it at http://127.0.0.1:8080, and needs Node 22.15 or later
    stet test           # runs the tests, some of them in Chromium
    stet prove          # proves the claims
    stet release        # writes the site to site/dist

## Using it

It opens on a sample that's part of the way through an order. **Workshop** starts an empty one.

1. **Order.** Choose how many bags of each style and in what shade, or enter your own styles and patterns.
2. **Hides.** Trace an outline, by hand or over a photo, and give its source and shade. Draw round its
   poorer zones and stretchy edges, and mark its blemishes and holes.
3. **Layout.** Click or drag patterns onto a hide, or press *Lay out the rest*. A refused piece turns
   red, and says why when it's chosen. Print the sheet, and press *Cut this hide*, or *Cut* for a
   complete bag. If a piece is spoiled, click its gap and press *Spoiled*.
4. **Records.** Finished, open and given-up bags each have a passport that maps their pieces on the hides.
   The table of pieces can be searched by hide or lot, and downloaded as CSV.

Press `?` for the keys. They can trace, mark and move the table too.

All of it is saved in this browser alone, so download a backup now and then. A change is on the disk a
moment later, and outlasts a power cut. If it can't be saved, the page says so until it is. A photo
isn't saved. If what's saved can't be read, it's kept until you replace it, and *Download a backup*
gives it as it is.

Only Cancel drops a tracing unasked, or a style that's being typed, and the browser asks before it's
closed on them. So the page asks before a typical hide or a backup takes a tracing's place, and a tracing
stays if its outline is refused. A half-drawn zone is dropped at once by Escape, or another tool, hide or
screen.

## The rules

1. A piece is accepted only if its whole face lies on leather of the required grade or better. The
   face is all of the piece but its hidden margin.
2. A bag is complete only with all its pieces, and its visible ones are of one shade.
3. No piece ever belongs to two bags.
4. Cut never gives out a serial that has been on record in this browser.
5. No new hide goes into stock without a source and a shade that the cutter gave.
6. The printed list gives each piece the bag that the page has it in.
7. Once a piece is cut, no edit moves it, changes its bag or drops it from the records, even if it's
   spoiled.
8. A bag is called finished only when all its pieces are cut and unspoiled, and the visible ones are of
   one shade.
9. Cutting or spoiling takes no uncut piece out of its bag, and renames no bag.
10. Choosing a shade moves no piece, and takes none off its hide.
11. An open bag takes no other bag's piece, unless that's taken off its hide and laid again.
12. Laying or moving a piece by hand turns no open bag to another shade, unless that leaves all its visible
    pieces refused.

**Shades.** Each style is ordered in Any shade, or in one of the ten, in stock or not. Its bags then take
their visible pieces from hides of that shade, and a visible piece of another is spare. *Lay out the
rest* tries no other shade, and names each one that it found no room in. It serves open bags first, then the
styles that are ordered in a shade, and then those in Any, each in the page's order.

The shade can be changed at any time, as one Undo step, and finished bags still count. It stays when the
quantity or the patterns change, and the next order starts with Any, as do older work and backups.

An open bag goes by its own order's shade, even once its style is removed or the next order has started,
since its customer still wants that shade. The Order screen then shows Any, and the bag's shade can't be
changed. Rules 8 and 9 come first, so there are two exceptions:

- A bag that has an unspoiled, cut, visible piece stays in that piece's shade.
- If the last such piece is spoiled, the visible pieces that are laid for the bag stay in it. It keeps their
  shade until they're all taken off or refused, or the style's shade is changed. Once it has gone over to the
  ordered shade it doesn't go back, even if a refused piece is accepted again.

A bag that was begun in another shade still counts toward its order, and its row says so. To have it made in
the ordered shade instead, give it up.

**Cutting.** *Cut this hide* cuts each of the hide's pieces that's in a bag, and leaves the refused and
spare ones. A bag's own *Cut* needs it complete, and cuts what remains of it. Each piece has its own
date. A bag gets its serial with its first cut piece, and several take theirs in the order that the page
lists them. It's *finished* once all its pieces are cut and unspoiled, and *open* until then.

**Open bags.** An open bag's visible pieces have the shade of its unspoiled, cut, visible ones, if it has
any. A newly laid piece goes to an open bag that's missing it before any other, lowest serial first, and
*Lay out the rest* serves open bags first. An open bag counts toward its order. It stays, with its own
order, customer and patterns, whatever becomes of the quantity, the style or the order. One from an
earlier order is named by its serial. Rule 9 and open bags come before completing as many bags as
possible.

Rule 11 keeps the sheets true. It holds whenever and however the piece was laid, and even if there's no room
for a new one. An open bag does take a spare piece, which includes one that a bag with nothing cut has let go
of. That happens when the quantity is lowered, or when spare pieces of another shade fill that bag better.

A refused piece stays its bag's while that bag is missing it. If an open bag has taken another in its place,
it keeps whichever was laid first. It keeps the new one, though, if that's of another shade, or if another open
bag is missing such a piece.

**Spoiled and Give up.** A spoiled piece stays in its bag's record with the date, and its leather stays
used. Its bag is then missing that part, and is open again under the same serial. Giving up an open bag
frees its uncut pieces and spoils its cut ones. It stays in Records, takes no more pieces, and no longer
counts toward its order.

A spare piece takes a spoiled one's place, since no piece is spare while a bag needs it. Its sheet still
says "Spare", so the page says which hide to print again.

**Serials.** Cut gives the number after the highest that has ever been on record here. That includes
the sample's B-0001, so a first bag of your own is B-0002. Undo, a backup, an empty start, the sample
and a reload never lower it. A recorded bag keeps its serial, through Redo too, so the run may have
gaps. A backup carries the highest number, and opening it can only raise this browser's.

Another browser knows only what a backup tells it, so two that both cut can give out one serial. So can
this one, if its data is cleared, if it's closed on a cut that a full device couldn't save, or if two
tabs cut at the same moment. Nor can it know of bags that an earlier version took off the record.

**Sources.** Closing a new outline, or choosing a typical hide, asks for its source and shade. Backing
out keeps the tracing. A source of only spaces is blank, and a source can't be blanked later. A hide
that an earlier version saved with a blank source can still be cut. That blank can be filled in once,
even after a cut, and the records then show it. Only Undo or a backup brings the blank back.

**Tracing again.** The hide's marks are shown meanwhile. If it has any, closing the outline asks whether
to keep them where they are, clear them all, or go back to tracing. Keeping or clearing is one Undo step
with the outline. Its pieces stay, and are inspected afresh. Marks never move by themselves, so if the
new outline is shifted or scaled, clear them and mark the hide again. The tracing stays with its own hide as
long as that's in stock, and can otherwise be added as a new one.

**Searching.** A search lists just the pieces that have all the typed text, unbroken, in one cell. Capitals,
commas and extra spaces don't matter. The match may begin or end inside a word, but never inside a number, so
`kush` finds Kushtia, and `lot 4` doesn't find lot 41. The CSV has every piece, whatever is searched for.

7.5, 1,200 and 1,20,000 are each one number, and any other comma counts as a space. Accents don't matter
either, and ১২ is the same number as 12. Hidden columns are searched too.

**The sheet.** Each uncut piece has a number, from 1 for each hide, in type of at least 2 mm on A4 or
Letter, with margins of up to 15 mm. Its words stay too if there's room. A list gives each number's
part and its bag's name, "Spare" or "Refused", in 3.2 mm type. It may run on to more sheets, each of
which names the hide. Printing fixes no bag and no number, so **print again after any change.**

A number may overhang a tiny piece. Numbers can run together on pieces that are cut smaller than this,
or on refused ones that overlap or lie far off the hide. From number 100, a piece needs half as much
length again.

| Hide | Length by width |
|-|-|
| A typical goat, 1 m long | 17 by 10 mm |
| A typical cow, 1.8 m | 30 by 18 mm |
| A typical buffalo, 2.3 m | 40 by 24 mm |
| One that fills the table | 48 by 28 mm |

Where the brief is silent, these were decided:

- A blemish or poorer leather may lie in a margin. A hole, the hide's edge or another piece may not.
  Two uncut pieces that overlap are both refused.
- A margin has its width along every side, and comes to a point at a corner. If that corner is
  sharper than 60°, as on a thin tapered or oval piece, the point is cut off at the margin's width.
- The form won't give a style another's name, whatever its capitals and spaces, so that a bag's name
  is its own.
- A stroke of Blemish or Hole makes one mark, of the leather within about 6 mm of where the pointer
  went. If its ends are no further apart than a quarter of its length, it's a loop: its ends are
  joined by a straight line, and all that it goes round is marked too, whichever way it went round.
  A hollow in the loop's side stays sound, unless its mouth is under about 3 mm. Any other stroke is
  only a line, even one that crosses itself. Wobbles of under 6 mm don't count toward its length.
- That rule can't tell what the cutter meant. A scar that curls nearly shut, or a bent one that's
  gone over several times in one drag, counts as a loop, so mark it in two strokes. A ring that's
  left too far open, or has a long tail, counts as a line, and its inside stays sound.
- A piece inside the bag may be of any shade, but its face is inspected like any other.
- A zone can only lower the hide's grade, and where zones overlap, the poorer one counts.
- A hide gives along one line, and each stretchy patch along its own. A piece that has to be firm,
  or to give, may be 15° off. It has to suit every patch that it touches, and the hide's own line
  too unless it's wholly inside one patch.
- There are ten shades, and hides of the same shade match.
- The bags with nothing cut may be grouped afresh after any change but a cut or a spoiled piece. Once a
  piece is cut it's fixed, and so are its hide's shade, outline and any source. Such a hide is put away,
  and not removed.
- *Lay out the rest* lays whatever fits for an open bag, and all or nothing for any other. It may change
  an open bag's shade for want of room, but only if it's ordered in Any, and has no unspoiled, cut,
  visible piece.
- The pieces that are laid for an open bag stay as they are when its style is changed or removed, and its
  own patterns stay beside the table. Starting the next order takes them off, like all uncut pieces.
- The bag that's made in place of a given-up one has a new number, so "Teesta pouch 2" never means two
  bags. Nor does a style reuse the numbers of an earlier one that had its name in the same order.
- Undo can take back a cut piece, after asking. It takes back Spoiled or Give up unasked. Opening a
  backup or starting empty replaces the records too, after asking.
- The table is 3 by 2.2 m, and is judged by the millimetre. An outline covers a millimetre square if
  it goes round that square's middle.

## What's proved

These hold for every input, and are claims in site/src/rules. They cover what the page works out. How it
reads your clicks and draws the answers is only tested. An *edit* is any change but Undo, Redo, opening a
backup or starting afresh, which replace the whole workshop.

- **Inspection.** An accepted piece's whole face is on leather of the required grade or better, with no
  blemish. The whole piece is on the hide, clear of holes and other pieces, and stretches the right way.
  Every uncut piece is judged, and is refused only for breaking one of the rules above. Working out the
  outlines of pieces and marks is only tested.
- **Bags.** Only accepted pieces go into bags. A bag's visible pieces come from hides of one shade. It's
  called complete exactly when it has the right number of each of its parts, and it never has any other
  piece. An accepted piece is spare only if every bag has enough of that part, or needs another shade.
- **A bag's shade.** If an unfinished bag is ordered in a shade, its visible pieces have that shade, or
  that of a visible piece that's been cut for it, **even a spoiled one**. When it stops following a spoiled
  piece's shade is only tested. A bag that's ordered in Any is held to no particular shade.
- **Choosing a shade** moves no piece, takes none off its hide, and changes no record, quantity or other
  style's shade. Changing a quantity or a pattern leaves the order's shades alone. The next order starts
  with Any, and as it starts, an open bag keeps the shade that was ordered for it. That later work leaves
  an earlier order's shades alone is only tested.
- **What's missing.** A bag's list names each part that's short, with how many, and no other. Each open bag
  is listed once, with its own patterns and its unspoiled pieces. There's one new bag for each that's left
  of the order, but counting how many are left is only tested.
- **No piece is in two bags,** or twice in one, whether it's cut or not.
- **Cutting.** A piece is cut only if it's accepted at that moment, and it gets the date that the page gives.
  *Cut this hide* cuts just those of its pieces that are in a bag. A bag's own *Cut* is refused unless the
  bag is complete, and otherwise finishes it and cuts nothing else. A new record has the present order and
  customer. That *Cut this hide* records each piece under the bag on its sheet is only tested.
- **Records.** A bag is finished exactly when all its pieces are cut and unspoiled. Its unspoiled, visible
  pieces are always of one shade. No edit moves a cut piece, changes its bag or its date, or drops it from
  the records, even if it's spoiled. No edit deletes a hide that's been cut from, or changes its shade,
  outline or source, except to fill in a blank source. That Undo and backups ask before a cut piece goes
  is only tested.
- **Spoiled and Give up.** Any cut piece can be spoiled, once. That dates the one piece, opens its bag,
  and changes no other record. Only an open bag can be given up. All its cut pieces are then spoiled, and
  no edit changes its record again.
- **Sources.** A new hide is refused exactly when its source is blank, and no edit blanks a source. That the
  form starts with no shade chosen is only tested.
- **Serials.** New records take the numbers after the workshop's highest, in turn. No record is above that
  highest, and no edit lowers it. It's only tested that the highest outlasts Undo, backups, an empty start
  and a reload, and that several bags take their serials in the page's order.
- **Older work.** An earlier version's bags keep their serials and pieces as they're read. That they keep
  their dates, orders and customers is only tested.
- **The printed list.** It has each of the hide's uncut pieces once, numbered from 1, with its own bag's
  name, "Spare" or "Refused". It's only tested that each bag's name is right and no other bag's, and that
  the sheet draws each number on its own piece.
- **Traceability.** The table of pieces has one row for each cut piece, and no other. A row has that piece's
  bag, order, customer and dates, and its hide's tag, shade and source. No two bags on record have the same
  serial, and no two hides the same tag. The CSV has the same rows and cells, except that a `'` may be added
  to stop a spreadsheet from changing a cell, such as the lot 007.

Rule 9, that cutting or spoiling takes no uncut piece out of its bag and renames no bag, is **checked on
every call**. The bags are worked out again afterward, and if a piece had changed bags, the step would fail
and save nothing. So what's said above of cutting and spoiling holds for a step that passes this check. That
every step passes it is only tested, on generated days of work.

## What's checked as it's read

A saved workshop or a backup isn't opened if:

- a finished bag is short of an unspoiled piece, an open one isn't, or a given-up one has any
- a recorded bag has no piece, lists one twice, has one that its style doesn't call for, mixes shades
  among its unspoiled pieces, shares a piece with another, has lost a hide, or is for an order that
  hasn't begun
- a cut piece is in no recorded bag, or isn't where its record says
- the serials don't rise from one record to the next, or one is above the highest
- two styles have one id, or a hide or a piece has a number that hasn't been given out

No edit is able to break these, which is proved. Nor is a backup opened if the faces of two cut pieces
overlap. That check is proved to find every such pair, but isn't made on what's saved in the browser.
Otherwise cut pieces aren't inspected again, since their hide may have been marked since. A backup isn't
signed, so a source, a date or a highest serial that's been changed by hand goes unnoticed.

## What's only tested

- Turning a pattern or a stroke into corners, and corners into the edges and bounds that the proofs
  start from. Outlines are compared with an independent count of every square.
- A margin's width, on generated patterns of every shape, size and angle. It's exact before the corners
  are rounded to the millimetre, and within 1.5 mm after.
- Which leather a stroke of Blemish or Hole marks. Generated strokes are compared with the rule,
  square by square: all that's within 4 mm or inside a loop is marked, and nothing else beyond 8 mm.
  A flaw is drawn from the outline that pieces are inspected against, and a test reads that back.
- That as many bags are completed as the pieces allow, while none is open, and that a newly laid piece
  goes to the first open bag that's missing it. Both are tried on generated layouts.
- Rules 11 and 12, after each step of generated days in which pieces are laid, refused and brought back.
- That with Any for every style and no bag open, pieces are laid and grouped as they were before there were
  shades. The sample is laid out and cut, and compared with a backup from then.
- That an open bag keeps its shade when its style is removed, and which shades the notice names.
- That the pieces laid for an open bag keep their patterns when its style changes, and that Give up
  frees them.
- *Lay out the rest* and *Find a place*. They only propose, and their pieces are inspected like any
  other. They're greedy, so they may miss a layout that a cutter would find. On generated orders, the styles
  that have a shade are laid just as if none in Any were ordered.
- The search. It's tried on the page for 39 lots whose numbers overlap, each written in three ways, in Latin
  and in Bengali digits.
- The printed sheet, under Chromium's print styles. Each cutting line, face and flaw is measured
  against the hide, each label is read back, and the type of the numbers and the list is measured. The
  whole hide and the legend fit one sheet of A4 or Letter, even if the table was zoomed. Its colors, and
  the hide's name on each sheet of a long list, have only been looked at in a PDF, and never on paper.
- Saving, through a simulated power cut, a full device and damaged data. By hand, Chromium was killed
  a second after a cut, and was made to refuse a read. If two tabs save at the same moment, the later
  one wins. Each change saves the whole workshop, which takes about 0.6 s with 3,000 bags on record.
- All else that the page shows and does: the drawings, figures, gestures, forms, tracing again, Undo,
  backups, and two tabs at once. The table of pieces and the downloaded CSV are read back cell by cell.
  The largest order that's tested is 60 bags on 20 hides, which takes a few seconds to lay out.

## Limits

- A hide's tag can be given out again, after an older backup or an empty start.
- One Backspace too many removes the last mark, and marks that are exactly alike are removed together.
- With 10,000 bags on record, moving a piece takes seconds.
- Cut fails after a backup whose highest serial was set by hand to 9223372036854775807.

## The code

In site/src, rules/ has the geometry, the inspection and the records, with no vars or views. nesting/
searches for places, state/ has the page's vars, views/ draws them, and sample/ is the first visit's
workshop. The page tests are beside app.stet, and the styles are in site/styles.

The bags are worked out afresh after each change. To keep the sheets true, each change first notes who each
uncut piece is kept for: one open bag, or the new bags together. rules/keeping works that out from the plan
that's on the page, and rules/sharing goes by it.

The workshop is one of Stet's stored records, and a slot has a second copy of its highest serial. The
first versions kept the workshop in a slot too, which is still read and never written. rules/earlier has
the formats that earlier versions saved. They can't read what this one saves, or its backups. The version
just before shades can, but drops them.

It uses Stet's look, data_table, undo, gestures, uploads, icons, dialog, toasts, tabs, menus, tooltips
and shortcuts. It leaves extra/zoomable, which takes a drag for panning where this page needs it for
pieces and tracing, and uses extra/gestures instead. It leaves extra/panes too, since the side columns
gain nothing from resizing, and become rows on a phone. The printed list is a plain table, since
data_table's pages, sorting and search have no use on paper, and its head has to name the hide. In Records,
rules/search decides which rows match, since data_table takes each typed word by itself.
