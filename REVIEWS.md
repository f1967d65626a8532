# Reviews

## 2027-01-09, at 7ed956b

I read the rules and views, and drove the page with page tests and by script in Chromium. I tried
throwing out a leftover together with swaps, cooking again, new cards, late rows and reused numbers. I also
tried two tabs, full storage, a double click, Undo, broken quotes in a file, a phone, and each gap that
README.md names in reading a card. On halls of 450 and 2,000 batches, the slowest step was opening Trace,
at 0.5 s and 7 s in a development build. I didn't try a real printer or another browser.

The cases use this kitchen. The labels are Rice: none, Flour: wheat, Plain stock: none, Harbor stock: fish,
and Peanut oil: peanuts. Broth is Plain stock, Gravy is Broth and Flour, Pie is Gravy and Rice, and Pilaf is
Broth and Rice. Two cards at Hot claim "Vegan": Pie lists wheat, and Pilaf lists "none". Thursday has closed
with these batches, of which each case keeps some:

    B1,Broth,,Harbor stock instead of Plain stock
    B2,Gravy,,B1
    B3,Broth
    B4,Pilaf,Hot,B3

### Bugs, worst first

**1. Throwing out a leftover undoes a swap away from it, and the dish is no longer checked.**

- Input: keep B4, and load `F1,Broth,,Harbor stock instead of Plain stock` and `F2,Pilaf,,F1`. Put B4 on
  the line at Hot. Swap Pilaf to F2, so that it has fish, and change its card. Throw out B4.
- Right: Pilaf is still served from F2, with its warning and its card to print. Rule 10 says that throwing
  out "undoes no decision but a swap to it", and this swap was to F2.
- Seen: Pilaf leaves the line, with its warning and its new card. The notice is just "Threw out B4 of
  Thursday lunch. Undo takes that back." Print says "No new cards to print", and tells her to take down
  Pilaf's card, "which has no dish". The same happens if she has the leftover cooked again, and then throws
  out the old one.
- README.md gives this under "Take off", which the ticket points to, and the claims allow it. But it
  breaks the ticket's must-hold, on the usual way to replace food that has turned.

**2. A dish that comes back to the line takes another dish's card, and is called right with no card.**

- Input: add the recipe `Satay,Rice; Peanut oil` and Thursday's batch `B5,Satay`, and have only Pie's card.
  Keep B4 and B5. Put B4 on the line at Hot, and write, print and post a card for Pilaf. Throw out B4, and
  take that card down. Put B5 on the line at Grill, and write, print and post a card for Satay. Add
  `F1,Broth` and `F2,Pilaf,Hot,F1`.
- Right: Pilaf has no card, since its card was taken down, and Satay's is still right. A card is paired by
  its name and station, and adding batches undoes no decision (rule 8).
- Seen: Pilaf at Hot says "Card is right", beside the card "Satay, Contains Peanuts" from Grill, and nothing
  asks her to confirm that. Satay has "No card" and a new warning about peanuts.
- Another way in: keep B4, put it at Hot, and change, print and post Pilaf's card. Move B4 to Grill, and
  change, print and post the card there. Add the same two rows. Pilaf at Hot is right, though the only card
  is at Grill, and Pilaf at Grill has "No card".

**3. A sheet's editor that's left open erases the batches that another tab has added.**

- Input: in one tab, open "Paste or edit" on Thursday's batches, before closing. In another, add
  `B9,Pilaf,Hot,B3; Peanut oil`, which gives Pilaf a warning about peanuts. In the first, press "Use this
  sheet" without typing anything.
- Right: B9 stays, or she's told that the sheet has changed. In one tab, that press changes nothing.
- Seen: B9 is gone, and Pilaf says "Card is right". The notice only says how many rows were loaded.

**4. A new row counts a thrown-out leftover, by way of a sauce that has no batch on record.**

- Input: keep B1, and load `F1,Broth` and `F2,Pie,Hot`. Throw out B1. Load a new sheet of `G1,Broth` and
  `G2,Pie,Hot`.
- Right: G2 has wheat and unknown contents, and no fish, since the ticket says that a new row doesn't count
  the leftover. On throwing out, the page names F2, which README.md says it does for each row that keeps it.
- Seen: G2 has fish, from "Broth B1 of Thursday lunch", though no row from before is left. So does a pie
  that's added beside F2. The notice names no batch, though F2 keeps its fish.

**5. Cooking again offers the wrong sauce once another recipe has the thrown-out number.**

- Input: keep B2, and load `F1,Broth`, `F2,Gravy,,F1` and `F3,Pie,Hot,B2`. Throw out B2, add
  `B2,Pilaf,,F1; Peanut oil`, and open "Swap the batch" for Pie.
- Right: she can pick the gravy F2, since README.md says "you pick from the sauce's other batches".
- Seen: there's no choice of gravy. The one choice is headed "Pilaf", and is set to put the peanut pilaf
  into the new pie.

**6. A notice outlasts its Undo.**

- Input: keep B2, throw it out, and press Undo.
- Right: the page no longer says that it's thrown out.
- Seen: it still says "Threw out B2 of Thursday lunch. Undo takes that back.", when the next Undo would take
  back the closing.

### For the owner to decide

I saw each of these. They may be deliberate, but each could hurt someone. README.md didn't warn of these:

- **One nut vouches for another.** A card lists "walnuts", and the row says that cashews went in instead.
  It's called right, and the page shows it as "Tree nuts", which isn't what the diner reads. So is a card
  that lists "crustaceans", over a dish that also has molluscs.
- **A comma can turn an addition into something left out.** `B4,Toast,Hot,Rice, Peanut oil` has no more
  cells than headings, so the oil lands under Left out. Nothing remarks that Toast's recipe has no such line,
  and its "Nut-free" card is called right.
- **A label can be entered for a batch's number, and outlasts the service.** A row used B9, which nobody
  wrote down, and she takes up "Enter the label of B9". Next service, a row that used some other unrecorded
  B9 is called right.
- **"Load the sample" replaces her day in one click.** After a reload there's no Undo, and the leftovers
  are in no download.

README.md gives these:

- **A reused number clears a late row.** She throws out the fish gravy B2, and adds `F3,Pie,Hot,B2`, which
  has fish and unknown contents. With a fresh gravy on record, she then adds `B2,Broth`. Pie's vegan card is
  now called right, with no notice, though the new B2 came later and isn't gravy.
- **So does correcting a row's number.** A pie, F3, may have used that gravy, and keeps its fish when it's
  thrown out. In a new sheet that calls it F03, it's right.
- **A leftover vouches for a fresh sauce that nobody wrote down.** With a plain broth kept and none on
  today's sheet, Pilaf is right, where it would otherwise have unknown contents. The last ticket accepts this.
- **A Note that warns isn't read.** Rice is "none", with the Note "May contain peanuts from a shared line".
  A "Nut-free" card over it is right, and loading the sheet makes no remark.
- **Words that aren't read pass.** "Celiac-safe Pilaf" is right over flour, and so is a dish of unknown
  contents at "Celiac Corner" once its title is confirmed. A card with "Ask staff about allergens" under
  Claims is replaced by one that says "Contains no major allergens".
- **Only the batch's station is checked.** A peanut dish's row says "Bar 2", and its card is at "Nut-Free
  Bar". Once she confirms the pairing, it's right.

## 2027-01-09, second review, at cf3496f

The code is as it was for the review above, so I looked where that one didn't, and haven't repeated its
findings. I tried some 80 wordings of cards, the card editor, near matches up to posting, the closing dialog,
and names that differ between sheets. Each case below was seen on the page, in a page test or in Chromium.

These behaved: 21 cards printed to a PDF in dark mode, 168 cards written out and read back, files with a
BOM or lone CRs, double clicks on a confirmation, Ctrl+Z in the card editor, and a stock carried through 40
services. No step took a second with 200 dishes of like names, or with 60 cards that list whole
ingredient statements. I didn't try a real printer or another browser.

The cases use the kitchen above, with the labels Honey: honey, Butter: milk, Eggs: egg, Bacon: pork and
Beef: meat. "Pilaf with X" means that Pilaf's recipe is Rice and X, and that it has one batch, at Hot. Its
card is titled Pilaf and lists "none", unless the case says otherwise. If the page doesn't pair a longer
title by itself, pair it by hand.

### Bugs, worst first

**1. Searching in the closing dialog unticks the leftovers that she has chosen.**

- Input: on Thursday's sheet, open "Close the service". Search for "gravy" and tick B2. Search for "pilaf"
  and tick B4. Close, and load `F1,Broth`, `F2,Gravy,,F1` and `F3,Pie,Hot`.
- Right: both are kept, since README.md says that the leftovers are those that she ticks. Pie then has a
  warning about fish, as it does if she ticks them without searching.
- Seen: only B4 is kept, and Pie's vegan card is right. Any change to the search drops every tick, even on
  a row that still shows, and emptying the search doesn't bring them back. The only sign is the count of
  leftovers. After a reload there's no Undo, so the gravy's fish is lost for good.

**2. "Could contain traces of nuts" is corrected into the all-clear.**

- Input: Pilaf with Honey, whose Claims are `Vegan; Could contain traces of nuts`. Press "Correct its card".
- Right: the new card lists peanuts and tree nuts, by rule 6, as it does for "May contain traces of nuts".
  README.md says that cautions.stet lists the known wordings, and "traces" is one of them.
- Seen: it says "Contains no major allergens". So it does for "May also contain traces of nuts", "Risk of
  traces of nuts" and "May also contain traces of other allergens".

**3. Changing a title that has a caution gives the all-clear.**

- Input: Pilaf with Honey, whose card is titled "Pilaf (may contain nuts)" and claims "Vegan". In "Change the
  card", Peanuts is ticked and locked. Change the title to "Honey Pilaf".
- Right: the nuts stay. README.md says "A new card lists each allergen that the old one warned of anywhere",
  and the editor says that what the card warned of "stays ticked".
- Seen: they untick themselves, "Nut-free" is offered, and the card to print is "Honey Pilaf, Contains no
  major allergens".

**4. A word that isn't followed cuts a list of claims short, and a false card is printed.**

- Input: Pilaf with Butter, whose card is titled "Dairy, Sugar and Gluten Free Pilaf". Correct, print and
  post it.
- Right: the title loses its claims, as "Dairy and Gluten Free Pilaf" does. README.md says that a list can
  share those words, and that a new card makes no claim that the dish breaks.
- Seen: the new card is "Dairy, Sugar and Gluten Free Pilaf, Contains Milk", and it's called right. So is
  "Pilaf (no onions or peanuts), Contains Peanuts". "Pilaf (no nuts, onions or pork)" is right over Bacon
  from the start, and so is Pilaf with Butter, listing milk, at the station "Dairy, Sugar and Gluten Free".

**5. "Never contains milk and eggs" is read as listing egg.**

- Input: Pilaf with Eggs, whose card has `Never contains milk and eggs` under Contains.
- Right: a warning about egg. README.md says that "never contains X" and "zero X" are read under Contains,
  and that a list can share them. The same words under Claims do give that warning.
- Seen: "Card is right". So it is for `Zero gluten and dairy` over Butter.

**6. A no-break space in a batch's recipe hides that batch.**

- Input: the recipes `Vegetable broth,Plain stock` and `Pilaf,Vegetable broth; Rice`, and Pilaf's vegan card.
  The batches are `B1,Vegetable broth,,Harbor stock instead of Plain stock`, `B2,Vegetable broth` and
  `B3,Pilaf,Hot`. In B1's row, the space in "Vegetable broth" is U+00A0, as pasted text may have it.
- Right: Pilaf has fish, since every batch of the sauce counts. It does with one plain space there, or two,
  and nobody can see the difference.
- Seen: "Card is right", and Sheets makes no remark.

**7. Posting replaces a near match that she never confirmed.**

- Input: `Peanut noodle salad,Rice; Peanut oil` and `Egg noodle salad,Rice; Eggs` each have a batch at Hot,
  in that order. The only card is `Sesame Noodle Salad,Hot,sesame,Vegan; Nut-free`. Press "Correct all their
  cards", answer "No" to the peanut salad's near match, press "Correct its card", print, and mark both as
  posted.
- Right: the sesame card is still on the line, and she's told to take it down or asked whose it is.
  README.md says "A near match has to be confirmed".
- Seen: after her "No", it becomes the egg salad's near match. Print says that this waits for her, but
  prints and posts the egg salad's card all the same. The sesame card then leaves the record with no
  errand, and the headline is "Every dish on the line has a true card".

**8. Taking a claim out of a title leaves broken words to print.**

- Input: Pilaf with Butter, whose card is titled "Pilaf (vegan without the butter)" and lists milk. Press
  "Correct its card".
- Right: a title that reads properly, and doesn't say that the butter is out.
- Seen: "Pilaf without the butter)". Likewise "Pilaf (vegan option available)" becomes "Pilaf option
  available)", and "Pilaf (not guaranteed nut-free)" becomes "Pilaf (not guaranteed".

**9. "May contain peanuts or sesame" isn't taken as a warning of either.**

- Input: Pilaf with Honey, whose card has those words under Contains, and claims "Vegan". Change the card.
- Right: Peanuts and Sesame are ticked, as in 3, and "Nut-free" is ruled out.
- Seen: Peanuts isn't ticked, and she can tick "Nut-free". The card to print is then "Pilaf, Nut-free,
  Contains May contain peanuts or sesame".

### For the owner to decide

README.md doesn't warn of these:

- **A sauce under a wrong name goes unnoticed.** In bug 6, write "Veg broth" in B1's row. Pilaf is right,
  and Sheets, which names the ingredients that no sheet has, says nothing of a recipe that none has.
- **A printed card can turn false in silence.** She takes a needless fish off Pilaf's card, adds "Vegan"
  and prints it. Before she marks it as posted, a batch with fish is added. The page says "Card is right"
  of the old card, and nothing tells her not to put up the one that she's holding.
- **A new sheet of ingredients clears a label that she had marked as unknown.** The dish goes back to right,
  with no notice, though there's one for a label that loses an allergen.
- **Correcting a recipe doesn't reach a leftover.** After closing, she adds the butter that Pilaf's recipe
  had missed. The kept pilaf is still right as vegan. A corrected label would have reached it.
- **A narrow claim is reprinted as a wide one.** "No walnuts; No barley" becomes "Tree nut-free" and
  "Gluten-free", which the kitchen never promised, and the sheets can't see cross-contact.

These follow from what README.md says:

- **"May contain" is the same as "contains" on a card.** "May contain peanuts" is right over Peanut oil.
  If the dish has none, the page shows it as "Contains Peanuts" and calls that needless. She can then untick
  it and print the all-clear, without ever being shown that it was a caution.
- **A denial takes an allergen with it.** `Sesame. No nuts.` under Contains is corrected to "Contains no
  major allergens". So is a card whose "May contain" column has peanuts, after a remark that the column
  wasn't read.
- **A caution loses its other half.** "Not suitable for kiwi or nut allergies" is reprinted as peanuts and
  tree nuts, with no kiwi. `May contain: nuts; milk` under Claims loses its milk.
- **"Halal Pilaf" is right over Bacon,** with no word that anything went unchecked. Ingredients can't prove
  halal, but they can disprove it.
- **"Veggie" is always a claim.** The true card "Beef and Veggie Pilaf" is wrong for meat, and is reprinted as
  "Beef and Pilaf".
- **A pull covers batches that come later.** She pulls Pilaf for fish, and another batch with fish is added at
  Hot. The notice is only "Added 1 batch", and the headline is "Every dish on the line has a true card".
