# Reviews

## 2027-01-09, a second look

This looked where the review below didn't, in the built page in Chromium. The code hasn't changed since that
one. Four more bugs were found. None loses a record, or breaks one of SPEC.md's three rules.

### Bugs

**1. An open bag takes another bag's piece, and the printed sheets go wrong.** From a first visit:

1. Press *Cut this hide* on H-01, which opens B-0003 (Padma tote 2).
2. Press *Lay out the rest*. Every bag is complete. Note the printed lists.
3. On H-02, take off Padma tote 2's Body. Or mark a blemish on it, so that it's refused.

- **Right:** B-0003 is missing a Body, and totes 3 and 4 stay complete. README.md says "An open bag takes no
  other bag's piece, even if there's no room for a new one, so that the sheets stay true", and the owner
  settled that in TICKET.md. The page does just that if steps 1 and 2 are swapped.
- **Seen:** B-0003 stays complete, with a Body that H-02's list gave to Padma tote 3. That cognac tote is then
  incomplete and is renamed tote 4, and the honey tote 4 becomes tote 3. So five pieces on H-03, which wasn't
  touched, no longer have the bag that's on its sheet.
- A piece laid by hand is taken too. A Card slip that was laid after the cut, for a complete Teesta pouch 3,
  went to the open pouch 2 when that one's own was cleared from its hide. There was no notice.

**2. A search for a lot lists other lots' pieces.** From a first visit, lay out the rest and press *Cut 9 bags*.
In Records, search for `lot 7`.

- **Right:** B-0001's four pieces, the only ones from "Kushtia goat, lot 7". README.md says that the table can be
  searched by lot, which is how a workshop finds the bags from a bad one.
- **Seen:** all 54 pieces of all ten bags, with those of lots 41 and 38. In quotes, it finds nothing.
- The whole source is no sure way round it. With lots 1 to 1,000 on record, each of 54 pieces,
  `Savar tannery, lot 27` listed all 54,000. `lot 41` listed 3,218.

**3. A style that's being typed is thrown away unasked.** From a first visit, choose H-04 and click the satchel's
Strap, which finds no place. While that notice is up, for ten seconds, go to Order, edit the satchel, and change
the Strap's length to 800. Press the notice's *Lay it anyway*, which can still be pressed beside the form.

- **Right:** it asks first, or the form stays. README.md says that only Cancel drops such a style unasked.
- **Seen:** the page goes to Layout, the form is gone, and the Strap is still 1,000 mm long. A new style is lost
  in the same way, and Undo doesn't bring it back.

**4. Tracing a hide again can add a second hide instead.** From a first visit, on Hides, click H-01 and press
*Remove hide*. Press *Trace again* for H-02, and then Undo, which brings H-01 back. Click three corners, and close
the outline.

- **Right:** the outline is for H-02, which is still in stock. The heading says "Tracing H-02 again" throughout.
- **Seen:** it asks "Which hide is this?", and the only way on adds the tracing as H-05. H-02 keeps its old
  outline, so one skin is in stock twice.

### For the owner to decide

- **A hide's tag can be given out twice,** though a serial can't. Add H-05 and cut from it, open an earlier
  backup, and add another hide. One CSV then has H-05 from lot A, and the next has H-05 from lot B.
- **One Backspace too many removes the last mark.** Draw a zone, and click two corners of the next. Two presses
  take those back, and a third removes the first zone, with no notice.
- **Years of records slow every move.** With 10,000 bags on record, each nudge of a piece took 3 to 5 s.

### What else was tried, and held

- 40 hides with edges as fine as a hand tracing, of about 350 and 1,250 corners each. Laying out 99 bags took 14 s
  and 18 s, and a nudge took 0.5 s and 1.4 s.
- A 55 MB backup of 10,000 bags opened, outlasted a reload, and gave a CSV of 54,000 pieces. One that was empty,
  cut short or doubled was refused. Undo of an opened backup asked first, and Redo brought it back exactly.
- A phone's screen, by touch: a pinch that begins on a piece or with the Blemish tool, a source left half typed
  for another hide, laying out and cutting.
- Double clicks on *Lay out the rest*, *Record as cut*, *Start it*, *Add to stock*, *Remove hide* and *Put away*.
- Escape again and again on the style form, Delete and Undo behind Help, Undo behind that form, and a hide
  removed in a second tab while its source was being typed.
- The sheet as a PDF, in dark mode and with a notice up, and a passport in dark mode.
- Bengali, German and Arabic browsers, and time zones on both sides of UTC. A Bengali customer with `=`, a comma
  and quotes reached the CSV and the passport. A source of invisible spaces was refused.

## 2027-01-09, after "Order a style in one shade"

Two bugs were found. Neither loses a record, or breaks one of SPEC.md's three rules.

### Bugs

**1. An open bag that has taken the ordered shade goes back to the wrong one.** From a first visit:

1. Order no totes, no satchels and two Teesta pouches. Click the pouch's patterns to lay a Side on H-01, a
   Side on H-02 and a Card slip on H-04. Cut H-01, which opens B-0002 in Cognac.
2. Choose Honey for the pouch, and record the Side from H-01 as spoiled. B-0002 stays Cognac, as it should.
3. Move the Side on H-02 300 mm left, so that it's refused. B-0002 is now Honey, as it should be.
4. On H-03, lay two Sides and a Wrist loop by hand. B-0002 is complete, in Honey.
5. Choose the refused Side on H-02, and press *Find a place*.

- **Right:** B-0002 stays complete in Honey, and the cognac Side is spare. README.md says that such a bag
  keeps the other shade only until its laid pieces are "all taken off or refused", which happened at step 3.
  The ticket says that a visible piece of another shade is spare.
- **Seen:** B-0002 is Cognac again and incomplete, though it has no unspoiled cut piece. Its row says "Ordered
  in Honey, but begun in Cognac", but there's no notice, and H-03's three pieces go from "Teesta pouch 2" to
  "Spare" in the printed list. *Lay out the rest* then completes the Honey order in Cognac.

**2. A tracing is thrown away unasked.** README.md says that only Cancel does that.

- On Hides, press *Trace a hide* and click four corners. Press *Cow*, give a source and a shade, and press
  *Add to stock*.
  - **Right:** it asks before the tracing goes, as the other ways out do.
  - **Seen:** the form is word for word the one for a traced outline, and doesn't mention the tracing. H-05
    gets the typical cow's outline, the tracing is gone, and Undo doesn't bring it back.
- Press *Trace again* on an uncut hide, and click three corners. Cut that hide in a second tab. In the first,
  press *Close the outline*, and *Keep the marks* if it asks.
  - **Right:** the new outline is refused, and the tracing stays.
  - **Seen:** it's refused with "A bag traces back to this hide, so its record has to stay", and the tracing
    is gone.

### For the owner to decide

README.md names each of these. They were tried, and could hurt.

- **An order in one shade can be filled in another.** Lay out the sample, cut H-01, and choose Honey for the
  tote. The tally says "0 to go" with three of the four totes in Cognac. The two open ones say so in their
  rows, but Cut's question doesn't, and nothing does once they're finished.
- **The notice can send the cutter for a shade that the customer no longer wants.** Go on from there: spoil
  B-0003's only cut piece, add a Honey cow, and lay out the rest. It says "No room was found for 1 bag in
  Cognac", though the bag has nothing cut and the Honey hide is empty. Give up is the way out.
- **A style in Any uses up the shade that a later style needs.** On a first visit, choose Honey for the satchel
  and lay out the rest. Two satchels find no room, and seven bags are complete. If the satchels are laid
  before the totes, only one finds no room, and eight are complete.
- **An open bag's shade can't be changed once the next order starts.** A satchel with only its Divider cut
  went on asking for Indigo while its style's card said Honey.
- **The slip in README.md's third question** shows on the page. A tan open bag was missing a Front. Laying a
  tan one turned that bag black, and the Front completed another bag.
- **Two tabs that cut at the same moment lose one cut.** Each said "Recorded as B-0002", for different totes.
  One tote was then uncut again in both tabs, with no warning. Two browsers also both give out B-0002.
- **A customer's name can't be corrected on a bag that's begun.** After a cut, a correction and another cut,
  the CSV has two names for order 1.
- **A ring round a brand marks only its line if it has a long tail.** A piece inside such a ring was accepted.
- **Undo takes back Spoiled unasked,** so one press too many calls the bag finished again.
- **A backup that's changed by hand opens unnoticed.** With lot 41 changed to lot 99, the CSV said lot 99.

### What else was tried, and held

- 4,000 generated days of 20 to 49 steps, which mixed shades, cuts, spoiling, giving up, refused pieces, pattern
  changes, new orders and *Lay out the rest*. None panicked, and no cut or spoiled piece moved another between
  bags. Laying out never laid a spare piece or lowered the count of complete bags, and every day's backup read back.
- The built page in Chromium, with 297 bags on 120 hides: 16 s to lay out, and under 3 s for each cut. With 1,188
  small pieces, 3 s to lay out. With 3,010 bags on record and a full Undo history, about 0.25 s for each move.
- Quantities and lengths that are out of range, blank, fractional or in Bengali digits.
- A shade chosen by the keys, where each arrow is an Undo step, and one chosen in a second tab.
- Undo and Delete behind Cut's question, and a passport of six hides under the print styles.
- A backup with a shade opens in the version before shades, as README.md says.
