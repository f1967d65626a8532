// A day's work: the sheets, what the manager has decided, and the check of one against the other.
import json { Json }
import ./additions { addition_of }
import ./cards { Card }
import ./closing { closed }
import ./concerns { Concern }
import ./cooking { is_map_of, kitchen_of }
import ./kitchen { Id, Kitchen }
import ./memory { reads_alike }
import ./names
import ./pairing { Dish, Pair, Pin, dish_id, dish_without_batches, dishes_of, pair_up }
import ./records { Batch, Cooked, Discard, Ingredient, Leftover, Posted, Records, Tag, batch_id }
import ./review { Decision, Review, review }
import ./sheets { Loaded }
import ./written

// `decisions` are by the dishes' ids.
pub data Day {
  records: Records = Records {},
  decisions: Map<Text, Decision> = Map(),
  is_sample: Bool = false,
}

pub Day is Json

// `strays` are the posted cards that belong to no dish.
pub data Check { kitchen: Kitchen, reviews: List<Review>, strays: List<Posted> }

// The review is of one of the day's cards, in the light of what's been decided about its dish.
spec fn Day.has(self, review: Review) -> Bool {
  review.decision == @decision(review.dish.id)
    and if review.posted is some(posted) { @records.cards.has(posted) }
}

spec fn Check.has_in_a_dish(self, batch: Batch, tag: Tag) -> Bool {
  batch.station.is_blank() or any review in @reviews {
    review.dish.id == dish_id(batch) and review.dish.batches.has(tag)
  }
}

// Only leftovers have been thrown out, and no dish is swapped to one of those.
pub spec fn Day.swaps_to_no_discard(self) -> Bool {
  every it in @records.discards {
    it.tag.origin is not none and every dish: Text { @decision(dish).swapped_in() != it.tag }
  }
}

// These claims are true of any day, and so whatever has been done to it, in whatever order.
pub fn Day.check(self) -> Check {
  claim if written.has_distinct_numbers(@records.batches) { is_map_of(result.kitchen, @records) }
  claim every review in result.reviews { review.is_true_of(result.kitchen) }
  claim every review in result.reviews { @has(review) }
  claim every review in result.reviews { review.dish.is_from(@records.pans()) }

  // No batch on the line goes unchecked, and nor does a leftover that's on hand.
  claim every batch in @records.batches {
    result.has_in_a_dish(batch, Tag { number: batch.number })
  }

  claim every it in @records.leftovers {
    @records.is_thrown_out(it.tag()) or result.has_in_a_dish(it.batch, it.tag())
  }

  // A batch that she has swapped in is checked for as long as the swap lasts, and no dish is there
  // without a batch or a swap.
  claim every dish: Text {
    @decision(dish).swapped_in() is none or any review in result.reviews { review.dish.id == dish }
  }

  claim every review in result.reviews {
    if @decision(review.dish.id).swapped_in() is some(tag) { review.served().has(tag.id()) }
  }

  claim every review in result.reviews {
    not review.dish.batches.is_empty() or review.decision.swapped_in() is not none
  }

  // No dish is served from a leftover that's been thrown out.
  claim if @swaps_to_no_discard() {
    every review in result.reviews {
      every it in @records.discards {
        not review.dish.batches.has(it.tag) and review.decision.swapped_in() != it.tag
      }
    }
  }

  kitchen = kitchen_of(@records)
  dishes = @dishes()
  pins = Map.of(dishes, dish => (dish.id, @decision(dish.id).pin))
  pairs = pair_up(dishes, @records.cards, pins)

  var reviews = List<Review>()
  for at, dish in dishes {
    invariant reviews.size == at and every done in 0..at { reviews[done].dish == dishes[done] }
    invariant every review in reviews { review.is_true_of(kitchen) }

    reviews.push(@review_dish(kitchen, dish, pairs.first_where(pair => pair.dish == dish.id)))
  }

  strays = @records.cards.filter(posted => not pairs.any(pair => pair.card == posted.id))
  Check { kitchen, reviews, strays }
}

spec fn is_in_a_dish(dishes: [Dish], batch: Batch, tag: Tag) -> Bool {
  batch.station.is_blank()
    or any dish in dishes { dish.id == dish_id(batch) and dish.batches.has(tag) }
}

// A swapped dish stays on the line until its swap ends, even if its own batches have all gone.
fn Day.dishes(self) -> List<Dish> {
  claim every it in @records.batches { is_in_a_dish(result, it, Tag { number: it.number }) }
  claim every it in @records.leftovers {
    @records.is_thrown_out(it.tag()) or is_in_a_dish(result, it.batch, it.tag())
  }

  claim every id: Text {
    @decision(id).serving is none or any dish in result { dish.id == id }
  }

  claim every dish in result {
    dish.is_from(@records.pans())
      and (not dish.batches.is_empty() or @decision(dish.id).serving is not none)
  }

  cooked = dishes_of(@records.pans())
  ids = Set.of(cooked.map(dish => dish.id))
  swapped = @decisions.keys().filter(id => @decision(id).serving is not none and not ids.has(id))
  cooked + swapped.map(id => @swapped_dish(id))
}

fn Day.swapped_dish(self, id: Str) -> Dish {
  claim result.id == id and result.batches.is_empty()

  decision = @decision(id)
  recipes =
    @records.pans().filter(pan => pan.tag() == decision.swapped_in()).map(pan => pan.batch.recipe)

  // A swap that was saved without its station has to go by the other things that were there.
  stations = [decision.station]
    + @records.leftovers.map(it => it.batch.station)
    + @records.cards.map(it => it.station)
  dish_without_batches(id, recipes, stations)
}

fn Day.review_dish(self, kitchen: Kitchen, dish: Dish, pair: Pair?) -> Review {
  claim result.dish == dish and result.is_true_of(kitchen) and @has(result)

  posted = copy @records.cards.first_where(posted => posted.id == pair?.card)
  review(kitchen, dish, posted, pair?.is_guess else false, @decision(dish.id))
}

pub fn Day.decision(self, dish: Str) -> Decision { @decisions.get(dish) else Decision {} }

pub fn Check.review_of(self, dish: Str) -> Review? {
  @reviews.first_where(review => review.dish.id == dish)
}

// The dishes that have a card to print, or one that's printed and not yet posted.
pub fn Check.to_print(self) -> List<Review> {
  @reviews.filter(review => review.replacement is not none)
}

// The dishes whose card is wrong or missing, and that nobody has decided about.
pub fn Check.undecided(self) -> List<Review> {
  @reviews.filter(review => review.status() is :wrong | :no_card)
}

// A dish is one problem however much is wrong with it, and so is a card that has no dish.
pub fn Check.open_problems(self) -> Int {
  @reviews.count(review => review.status().is_open) + @strays.size
}

// Each dish is served from the same batches as before, or is still pulled.
pub spec fn Day.serves_as(self, before: Day) -> Bool {
  every dish: Text { @serves_dish_as(before, dish) }
}

pub spec fn Day.serves_dish_as(self, before: Day, dish: Str) -> Bool {
  @decision(dish).swapped_in() == before.decision(dish).swapped_in()
    and @decision(dish).added == before.decision(dish).added
    and @decision(dish).is_pulled == before.decision(dish).is_pulled
}

pub spec fn Day.has_printed_nothing_since(self, before: Day) -> Bool {
  every dish: Text {
    @decision(dish).printed is none or @decision(dish).printed == before.decision(dish).printed
  }
}

pub spec fn Day.confirms_as(self, before: Day) -> Bool {
  every dish: Text { @decision(dish).confirmed == before.decision(dish).confirmed }
}

fn Day.decide(edit self, dish: Str, change: fn(edit Decision)) {
  change(edit @decisions.get_or_insert(dish, Decision {}))
}

// A card can stand in front of only one dish. A wording that began from another card is dropped.
pub fn Day.pair(edit self, dish: Str, pin: Pin) {
  claim @records == old @records and @serves_as(old self) and @has_printed_nothing_since(old self)
  claim @confirms_as(old self) and @decision(dish).pin == pin
  claim every it: Text {
    @decision(it).wording is none or @decision(it).pin == (old self).decision(it).pin
  }

  for _, edit other in @decisions {
    if pin.card_id() is some(id) and other.pin.card_id() == id {
      (other.pin, other.wording) = (:by_name, none)
    }
  }

  @decide(dish, it => (it.pin, it.wording) = (pin, none))
}

// With none, the dish goes back to the batches that the kitchen recorded.
pub fn Day.serve(edit self, dish: Str, tag: Tag?) {
  // Another tab may have thrown it out since it was offered.
  if tag is some(wanted) and @records.is_thrown_out(wanted) { return }
  @swap(dish, tag)
}

fn Day.swap(edit self, dish: Str, tag: Tag?) {
  station: Text = @dishes().first_where(it => it.id == dish)?.station else ""
  @decide(dish, it => {
    it.swap_in(tag)
    if tag is not none { it.station = station }
  })
}

pub fn Day.set_pulled(edit self, dish: Str, is_pulled: Bool) {
  @decide(dish, it => it.is_pulled = is_pulled)
}

// Changing a card also confirms that it's this dish's.
pub fn Day.reword(edit self, review: Review, wording: Card?) {
  claim @records == old @records and @serves_as(old self) and @has_printed_nothing_since(old self)
  claim @confirms_as(old self)

  @decide(review.dish.id, it => {
    it.wording = wording
    if review.posted is some(posted) { it.pin = :card(posted.id) }
  })
}

// If the words are those of a correction, she gets that card too.
pub fn Day.confirm_words(edit self, review: Review) {
  claim @records == old @records and @serves_as(old self) and @has_printed_nothing_since(old self)
  claim every dish: Text {
    @decision(dish).confirmed == match review.words_to_confirm {
      some(words) if dish == review.dish.id => (old self).decision(dish).confirmed + [words]
      else => (old self).decision(dish).confirmed
    }
  }

  words = review.words_to_confirm else return
  if review.new_card is none and not review.warnings.is_empty() and not review.is_guess {
    @reword(review, review.card())
  }

  @decide(review.dish.id, it => it.confirmed.push(words))
}

// Passes over each dish that has something to confirm, and confirms nothing for her.
pub fn Day.correct_undecided(edit self) {
  claim @records == old @records and @serves_as(old self) and @has_printed_nothing_since(old self)
  claim @confirms_as(old self)
  claim every dish: Text {
    @decision(dish).pin == (old self).decision(dish).pin or @decision(dish).pin is :matched(_)
  }

  for review in @check().undecided() {
    if review.needs_confirming() { continue }
    @decide(review.dish.id, it => {
      it.wording = review.card()
      if it.pin == :by_name and review.posted is some(posted) { it.pin = :matched(posted.id) }
    })
  }
}

pub fn Day.take_down(edit self, card: Int) { @records.cards.retain(posted => posted.id != card) }

pub fn Day.note_printed(edit self) {
  claim @records == old @records and @serves_as(old self) and @confirms_as(old self)

  for review in @check().to_print() {
    @decide(review.dish.id, it => it.printed = review.replacement)
  }
}

// It's the card that was printed for a dish, and it's still that dish's new card.
pub spec fn Check.may_post(self, posted: Posted) -> Bool {
  any review in @reviews {
    review.decision.printed == posted.card
      and review.replacement == posted.card
      and review.dish.station == posted.station
  }
}

// Records that the printed cards are on the line. One that has changed since it was printed isn't
// posted, since the paper doesn't say what the page now does.
pub fn Day.post_printed(edit self) {
  claim @has_only_posted_since(old self)
  claim every posted in @records.cards {
    old @records.cards.has(posted) or (old self).check().may_post(posted)
  }

  check = @check()
  for review in check.reviews {
    invariant @has_only_posted_since(old self)

    if review.card_status() != :printed { continue }
    @post(review, review.replacement else panic("a printed card is a replacement"))
  }

  @records.cards.sort_by(posted => posted.id)
}

spec fn Day.has_only_posted_since(self, before: Day) -> Bool {
  @records.batches == before.records.batches
    and @records.recipes == before.records.recipes
    and @records.ingredients == before.records.ingredients
    and @records.leftovers == before.records.leftovers
    and @records.past == before.records.past
    and @records.discards == before.records.discards
    and @serves_as(before)
    and @confirms_as(before)
    and @has_printed_nothing_since(before)
}

// Puts a card in front of a dish, in place of the one that was there.
fn Day.post(edit self, review: Review, card: Card) {
  claim @has_only_posted_since(old self)
  claim every it in @records.cards {
    old @records.cards.has(it) or (it.card == card and it.station == review.dish.station)
  }

  claim every it in old @records.cards { @records.cards.has(it) or it.id == review.posted?.id }
  claim @records.cards.last() is some(it)
    and it.card == card
    and @decision(review.dish.id).pin == :card(it.id)

  id = review.posted?.id else @unused_card_id()
  @take_down(id)
  @records.cards.push(Posted { id, station: review.dish.station, card })
  @decide(review.dish.id, it => (it.pin, it.wording, it.printed) = (:card(id), none, none))
}

fn Day.unused_card_id(self) -> Int { (@records.cards.map(posted => posted.id).max() else 0) + 1 }

// Adds a new batch to the kitchen's record, and serves it. What was cooked before stays on record.
pub fn Day.cook_again(edit self, dish: Str, batch: Batch) {
  if @records.batch(batch.number) is not none { panic("a new batch needs a new number") }
  @records.batches.push(batch)
  @swap(dish, Tag { number: batch.number })
}

// Every decision is as it was, though a swap may leave more batches on the line.
pub spec fn Day.decides_as(self, before: Day) -> Bool {
  every dish: Text {
    @decision(dish) == Decision { ..before.decision(dish), added: @decision(dish).added }
      and every it in before.decision(dish).added { @decision(dish).added.has(it) }
  }
}

// No swap that has been made so far withdraws these batches.
fn Day.note_added(edit self, tags: [Tag]) {
  claim @records == old @records and @is_sample == old @is_sample and @decides_as(old self)
  claim every dish: Text {
    every it in tags { not @decision(dish).withdraws(it) }
  }

  for _, edit it in @decisions {
    if it.serving is not none { it.added.extend(tags) }
  }
}

// Adds the rows that have new numbers, unless another differs from the batch that has its number.
pub fn Day.add_batches(edit self, rows: [Batch]) {
  spec addition = addition_of(rows, old @records.batches)
  claim @records == Records { ..old @records, batches: @records.batches }
  claim @is_sample == old @is_sample and @decides_as(old self)
  claim if addition.changed.is_empty() {
    @records.batches == old @records.batches + addition.fresh and every dish: Text {
      every it in addition.fresh { not @decision(dish).withdraws(Tag { number: it.number }) }
    }
  } else {
    identical(self, old self)
  }

  claim if written.has_distinct_numbers(old @records.batches)
      and written.has_distinct_numbers(rows) {
    written.has_distinct_numbers(@records.batches)
  }

  sorted = addition_of(rows, @records.batches)
  if not sorted.changed.is_empty() { return }
  @records.batches.extend(sorted.fresh)
  @note_added(sorted.fresh.map(batch => Tag { number: batch.number }))
}

// Puts a leftover on the line as if it were an added batch. A blank station takes it off.
pub fn Day.set_station(edit self, tag: Tag, station: Str) {
  claim @records == Records { ..old @records, leftovers: @records.leftovers }
  claim @is_sample == old @is_sample and @decides_as(old self)
  claim @records.leftovers.size == old @records.leftovers.size
    and every at, was in old @records.leftovers {
      @records.leftovers[at]
        == if was.pan().tag() == tag {
          Leftover { ..was, batch: Batch { ..was.batch, station } }
        } else {
          was
        }
    }

  claim station.is_blank() or every dish: Text { not @decision(dish).withdraws(tag) }

  for edit leftover in @records.leftovers {
    if leftover.pan().tag() == tag { leftover.batch.station = station }
  }

  if not station.is_blank() { @note_added([tag]) }
}

pub spec fn Day.has_leftover(self, tag: Tag) -> Bool {
  not @records.is_thrown_out(tag) and any it in @records.leftovers { it.tag() == tag }
}

// Whether throwing this out would end the dish's swap.
pub spec fn Day.ends_swap(self, dish: Str, tag: Tag) -> Bool {
  @has_leftover(tag) and @decision(dish).swapped_in() == tag
}

spec fn without_swap(decision: Decision) -> Decision {
  Decision { ..decision, serving: none, serving_origin: none, added: [], station: "" }
}

// Every decision is as it was, except that no dish is still swapped to this leftover.
pub spec fn Day.only_ends_swaps(self, before: Day, tag: Tag) -> Bool {
  every dish: Text {
    @decision(dish)
      == if before.ends_swap(dish, tag) {
        without_swap(before.decision(dish))
      } else {
        before.decision(dish)
      }
  }
}

fn Day.end_swaps_to(edit self, tag: Tag) {
  claim @records == old @records and @is_sample == old @is_sample
  claim every dish: Text {
    was = (old self).decision(dish)
    @decision(dish) == if was.swapped_in() == tag { without_swap(was) } else { was }
  }

  for _, edit it in @decisions {
    if it.swapped_in() == tag { it.swap_in(none) }
  }
}

// The batches, and the sauces in them that have no batch on record, apart from those that an
// earlier discard has.
fn newly_cooked(records: Records) -> List<Cooked> {
  claim every it in records.batches {
    result.has(it.cooked()) or records.discards_before(it.cooked()) < records.discards.size
  }

  parts = kitchen_of(records).chains(records.batches.map(it => batch_id(it.number))).keys()
  sauces = parts.filter_map(id => if id is :recipe(recipe) { Cooked { recipe } } else { none })
  (records.batches.map(it => it.cooked()) + sauces).filter(
    it => records.discards_before(it) == records.discards.size
  )
}

// Only a leftover that's on hand can be thrown out.
pub fn Day.throw_out(edit self, tag: Tag) {
  claim @records == Records { ..old @records, discards: @records.discards }
  claim @is_sample == old @is_sample
  claim if (old self).has_leftover(tag) {
    @records.discards.last() is some(it)
      and it.tag == tag
      and @records.discards == old @records.discards + [it]
  } else {
    identical(self, old self)
  }

  claim @only_ends_swaps(old self, tag)

  // It takes nothing out of a batch that's on record, and puts nothing in.
  claim every batch in @records.batches {
    every id: Id {
      written.is_in_row(@records, batch, id) == written.is_in_row(old @records, batch, id)
    }
  }

  if not @records.leftovers_on_hand().any(it => it.tag() == tag) { return }
  @records.discards.push(Discard { tag, cooked: newly_cooked(@records) })
  @end_swaps_to(tag)

  prove every batch in @records.batches {
    written.for_row(@records, batch).leftovers == written.for_row(old @records, batch).leftovers
  }

  prove every batch in @records.batches {
    every id: Id {
      written.is_in_row(@records, batch, id) == written.is_in_row(old @records, batch, id)
    }
  } by {
    reads_alike(written.for_row(old @records, batch), written.for_row(@records, batch), batch, id)
  }
}

pub fn Day.close(edit self, service: Str, kept: [Tag]) {
  @records = closed(@records, service, kept)
  @decisions.clear()
}

// Sets what an ingredient's label says, and adds the ingredient if it's new.
pub fn Day.relabel(edit self, name: Str, concerns: List<Concern>) {
  claim any it in @records.ingredients { it.name == name or names.are_same(it.name, name) }
  claim every it in @records.ingredients {
    if names.are_same(it.name, name) { it.concerns == concerns }
  }

  claim every it in old @records.ingredients {
    names.are_same(it.name, name) or @records.ingredients.has(it)
  }

  var is_new = true
  for edit ingredient in @records.ingredients {
    if names.are_same(ingredient.name, name) { (ingredient.concerns, is_new) = (concerns, false) }
  }

  if is_new { @records.ingredients.push(Ingredient { name, concerns }) }
}

// Decisions about the old sheet don't carry over to the new one, where yesterday's swap would hide
// today's batch. A change to the ingredients or the recipes leaves them, since it's checked afresh.
pub fn Day.load(edit self, loaded: Loaded) {
  claim @records.batches
    == if loaded.sheet == :batches { loaded.records.batches } else { old @records.batches }
  claim @records.cards
    == if loaded.sheet == :cards { loaded.records.cards } else { old @records.cards }
  claim @records.recipes
    == if loaded.sheet == :recipes { loaded.records.recipes } else { old @records.recipes }
  claim @records.ingredients
    == if loaded.sheet == :ingredients {
      loaded.records.ingredients
    } else {
      old @records.ingredients
    }

  claim @records.leftovers == old @records.leftovers and @records.past == old @records.past
  claim @records.discards == old @records.discards
  claim if loaded.sheet == :batches { @decisions.is_empty() } else { @serves_as(old self) }
  claim if old @decisions.is_empty() { @decisions.is_empty() }
  claim if written.has_distinct_numbers(old @records.batches)
      and written.has_distinct_numbers(loaded.records.batches) {
    written.has_distinct_numbers(@records.batches)
  }

  claim if loaded.sheet == :cards {
    every _, it in @decisions {
      it.pin == :by_name and it.wording is none and it.printed is none
    }
  }

  claim @has_printed_nothing_since(old self)

  loaded.put_in(edit @records)
  match loaded.sheet {
    :batches => @decisions.clear()
    :cards => for _, edit it in @decisions {
      (it.pin, it.wording, it.printed) = (:by_name, none, none)
    }
    :recipes | :ingredients => {}
  }
}

// The first real file clears the sample away, so that no made-up label can vouch for real food.
pub fn Day.load_files(edit self, files: [Loaded]) {
  spec are_distinct =
    written.has_distinct_numbers(old @records.batches) and sheets.have_distinct_numbers(files)
  claim if are_distinct { written.has_distinct_numbers(@records.batches) }
  claim @has_printed_nothing_since(old self)
  claim if any file in files { file.sheet == :batches } { @decisions.is_empty() }
  claim if old @is_sample and not files.is_empty() {
    @records.leftovers.is_empty() and @records.past.is_empty() and @records.discards.is_empty()
  } else {
    @records.leftovers == old @records.leftovers
      and @records.past == old @records.past
      and @records.discards == old @records.discards
  }

  claim if (old self).swaps_to_no_discard() { @swaps_to_no_discard() }

  if @is_sample and not files.is_empty() { self = Day {} }
  for loaded in files { @load(loaded) }
}
