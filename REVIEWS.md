# Reviews

## 2027-01-09, at 7ed956b

I read the rules and views, and drove the page with page tests and by script in Chromium. I tried
throwing out a leftover together with swaps, cooking again, new cards, late rows and reused numbers. I also
tried two tabs, full storage, a double click, Undo, broken quotes in a file, a phone, and each gap that
README.md names in reading a card. On halls of 450 and 2,000 batches, the slowest step was opening Trace,
at 0.5 s and 7 s in a development build. I didn't try a real printer or another browser.

The cases use this kitchen. The labels are Rice: none, Flour: wheat, Plain stock: none, Harbor stock: fish,
and Peanut oil: peanuts. Broth is Plain stock, Gravy is Broth and Flour, Pie is Gravy and Rice, and Pilaf is
Broth and Rice. Two cards at Hot claim "Vegan": Pie lists wheat, and Pilaf lists "none". Thursday has closed
with these batches, of which each case keeps some:

    B1,Broth,,Harbor stock instead of Plain stock
    B2,Gravy,,B1
    B3,Broth
    B4,Pilaf,Hot,B3

### Bugs, worst first

**1. Throwing out a leftover undoes a swap away from it, and the dish is no longer checked.**

- Input: keep B4, and load `F1,Broth,,Harbor stock instead of Plain stock` and `F2,Pilaf,,F1`. Put B4 on
  the line at Hot. Swap Pilaf to F2, so that it has fish, and change its card. Throw out B4.
- Right: Pilaf is still served from F2, with its warning and its card to print. Rule 10 says that throwing
  out "undoes no decision but a swap to it", and this swap was to F2.
- Seen: Pilaf leaves the line, with its warning and its new card. The notice is just "Threw out B4 of
  Thursday lunch. Undo takes that back." Print says "No new cards to print", and tells her to take down
  Pilaf's card, "which has no dish". The same happens if she has the leftover cooked again, and then throws
  out the old one.
- README.md gives this under "Take off", which the ticket points to, and the claims allow it. But it
  breaks the ticket's must-hold, on the usual way to replace food that has turned.

**2. A dish that comes back to the line takes another dish's card, and is called right with no card.**

- Input: add the recipe `Satay,Rice; Peanut oil` and Thursday's batch `B5,Satay`, and have only Pie's card.
  Keep B4 and B5. Put B4 on the line at Hot, and write, print and post a card for Pilaf. Throw out B4, and
  take that card down. Put B5 on the line at Grill, and write, print and post a card for Satay. Add
  `F1,Broth` and `F2,Pilaf,Hot,F1`.
- Right: Pilaf has no card, since its card was taken down, and Satay's is still right. A card is paired by
  its name and station, and adding batches undoes no decision (rule 8).
- Seen: Pilaf at Hot says "Card is right", beside the card "Satay, Contains Peanuts" from Grill, and nothing
  asks her to confirm that. Satay has "No card" and a new warning about peanuts.
- Another way in: keep B4, put it at Hot, and change, print and post Pilaf's card. Move B4 to Grill, and
  change, print and post the card there. Add the same two rows. Pilaf at Hot is right, though the only card
  is at Grill, and Pilaf at Grill has "No card".

**3. A sheet's editor that's left open erases the batches that another tab has added.**

- Input: in one tab, open "Paste or edit" on Thursday's batches, before closing. In another, add
  `B9,Pilaf,Hot,B3; Peanut oil`, which gives Pilaf a warning about peanuts. In the first, press "Use this
  sheet" without typing anything.
- Right: B9 stays, or she's told that the sheet has changed. In one tab, that press changes nothing.
- Seen: B9 is gone, and Pilaf says "Card is right". The notice only says how many rows were loaded.

**4. A new row counts a thrown-out leftover, by way of a sauce that has no batch on record.**

- Input: keep B1, and load `F1,Broth` and `F2,Pie,Hot`. Throw out B1. Load a new sheet of `G1,Broth` and
  `G2,Pie,Hot`.
- Right: G2 has wheat and unknown contents, and no fish, since the ticket says that a new row doesn't count
  the leftover. On throwing out, the page names F2, which README.md says it does for each row that keeps it.
- Seen: G2 has fish, from "Broth B1 of Thursday lunch", though no row from before is left. So does a pie
  that's added beside F2. The notice names no batch, though F2 keeps its fish.

**5. Cooking again offers the wrong sauce once another recipe has the thrown-out number.**

- Input: keep B2, and load `F1,Broth`, `F2,Gravy,,F1` and `F3,Pie,Hot,B2`. Throw out B2, add
  `B2,Pilaf,,F1; Peanut oil`, and open "Swap the batch" for Pie.
- Right: she can pick the gravy F2, since README.md says "you pick from the sauce's other batches".
- Seen: there's no choice of gravy. The one choice is headed "Pilaf", and is set to put the peanut pilaf
  into the new pie.

**6. A notice outlasts its Undo.**

- Input: keep B2, throw it out, and press Undo.
- Right: the page no longer says that it's thrown out.
- Seen: it still says "Threw out B2 of Thursday lunch. Undo takes that back.", when the next Undo would take
  back the closing.

### For the owner to decide

I saw each of these. They may be deliberate, but each could hurt someone. README.md didn't warn of these:

- **One nut vouches for another.** A card lists "walnuts", and the row says that cashews went in instead.
  It's called right, and the page shows it as "Tree nuts", which isn't what the diner reads. So is a card
  that lists "crustaceans", over a dish that also has molluscs.
- **A comma can turn an addition into something left out.** `B4,Toast,Hot,Rice, Peanut oil` has no more
  cells than headings, so the oil lands under Left out. Nothing remarks that Toast's recipe has no such line,
  and its "Nut-free" card is called right.
- **A label can be entered for a batch's number, and outlasts the service.** A row used B9, which nobody
  wrote down, and she takes up "Enter the label of B9". Next service, a row that used some other unrecorded
  B9 is called right.
- **"Load the sample" replaces her day in one click.** After a reload there's no Undo, and the leftovers
  are in no download.

README.md gives these:

- **A reused number clears a late row.** She throws out the fish gravy B2, and adds `F3,Pie,Hot,B2`, which
  has fish and unknown contents. With a fresh gravy on record, she then adds `B2,Broth`. Pie's vegan card is
  now called right, with no notice, though the new B2 came later and isn't gravy.
- **So does correcting a row's number.** A pie, F3, may have used that gravy, and keeps its fish when it's
  thrown out. In a new sheet that calls it F03, it's right.
- **A leftover vouches for a fresh sauce that nobody wrote down.** With a plain broth kept and none on
  today's sheet, Pilaf is right, where it would otherwise have unknown contents. The last ticket accepts this.
- **A Note that warns isn't read.** Rice is "none", with the Note "May contain peanuts from a shared line".
  A "Nut-free" card over it is right, and loading the sheet makes no remark.
- **Words that aren't read pass.** "Celiac-safe Pilaf" is right over flour, and so is a dish of unknown
  contents at "Celiac Corner" once its title is confirmed. A card with "Ask staff about allergens" under
  Claims is replaced by one that says "Contains no major allergens".
- **Only the batch's station is checked.** A peanut dish's row says "Bar 2", and its card is at "Nut-Free
  Bar". Once she confirms the pairing, it's right.
