// Everything that the page can do to a day. Each is one step for Undo.
import ./cards { Card }
import ./closing { has_kept }
import ./concerns { Concern }
import ./cooking { kitchen_of }
import ./day { Day, only_adds_to }
import ./leftover_spec { has_sound_leftovers }
import ./pairing { Dish, Pin }
import ./records { Batch, Tag }
import ./review { Review }
import ./sheets { Loaded, Sheet }
import ./written { has_distinct_numbers }

// A sheet of the manager's own comes by `load_files`, even if it's typed or pasted.
pub type Change =
  | reword(review: Review, wording: Card?)
  | confirm_words(review: Review)
  | set_pulled(dish: Text, is_pulled: Bool)
  | serve(dish: Dish, tag: Tag?)
  | cook_again(dish: Dish, batch: Batch)
  | add_batches(rows: List<Batch>)
  | set_station(leftover: Tag, station: Text)
  | throw_out(leftover: Tag)
  | pair(dish: Text, pin: Pin)
  | take_down(card: Int)
  | relabel(ingredient: Text, concerns: List<Concern>)
  | correct_undecided
  | note_printed
  | post_printed
  | close(service: Text, kept: List<Tag>)
  | load_files(files: List<Loaded>)
  | edit_sample(sheet: Loaded)
  | start_over(day: Day)

spec fn Change.loads_sheets(self) -> Bool {
  self is :load_files(_) | :edit_sample(_) | :start_over(_)
}

spec fn Change.swaps(self, dish: Str) -> Bool {
  self is :serve(it, _) | :cook_again(it, _) and it.id == dish
}

// Whether it may clear the decisions.
spec fn Change.starts_afresh(self) -> Bool { @loads_sheets() or self is :close(_, _) }

// Whether it loads a sheet of the manager's own.
spec fn Change.brings(self, sheet: Sheet) -> Bool {
  self is :load_files(files) and any file in files { file.sheet == sheet }
}

// Any sheet that `sheets.read` accepts has distinct numbers.
spec fn Change.has_distinct_numbers(self) -> Bool {
  match self {
    :load_files(files) => sheets.have_distinct_numbers(files)
    :add_batches(rows) => has_distinct_numbers(rows)
    :edit_sample(sheet) => has_distinct_numbers(sheet.records.batches)
    :start_over(fresh) => has_distinct_numbers(fresh.records.batches)
    else => true
  }
}

// These claims hold for any change to any day, and so for a day's work in any order.
pub fn Change.apply(self, edit day: Day) {
  spec before = old day.records

  // No two batches come to share a number, which the claims about the map rely on.
  claim if has_distinct_numbers(before.batches) and @has_distinct_numbers() {
    has_distinct_numbers(day.records.batches)
  }

  // No decision rewrites the kitchen's record. Cooking again and adding batches only add to it.
  claim @loads_sheets() or day.records.recipes == before.recipes
  claim @loads_sheets() or self is :relabel(_, _) or day.records.ingredients == before.ingredients
  claim @starts_afresh()
    or self is :cook_again(_, _) | :add_batches(_)
    or day.records.batches == before.batches
  claim if self is :add_batches(_) { day.records.batches.starts_with(before.batches) }
  claim if self is :cook_again(_, batch) { day.records.batches == before.batches + [batch] }

  // A swap or a pull takes effect, and no other decision changes what a dish is served from. But
  // there's no swap to a leftover that's thrown out.
  claim @starts_afresh() or every dish: Text {
    day.decision(dish).swap?.to == match self {
      :serve(it, none) if it.id == dish => none
      :serve(it, some(tag)) if it.id == dish and not before.is_thrown_out(tag) => some(tag)
      :throw_out(tag) if (old day).ends_swap(dish, tag) => none
      :cook_again(it, batch) if it.id == dish => some(Tag { number: batch.number })
      else => (old day).decision(dish).swap?.to
    }
  }

  claim @starts_afresh() or every dish: Text {
    day.decision(dish).is_pulled == match self {
      :set_pulled(it, is_pulled) if it == dish => is_pulled
      else => (old day).decision(dish).is_pulled
    }
  }

  // Adding batches undoes no decision, and only a later swap of its own dish withdraws one of them.
  claim if self is :add_batches(_) {
    day.decides_as(old day)
      and day.is_sample == old day.is_sample
      and every batch in day.records.batches {
        before.batches.has(batch) or every dish: Text {
          not day.decision(dish).withdraws(Tag { number: batch.number })
        }
      }
  }

  claim @starts_afresh() or every dish: Text {
    @swaps(dish)
      or (self is :throw_out(tag) and (old day).ends_swap(dish, tag))
      or only_adds_to(day.decision(dish).swap, (old day).decision(dish).swap)
  }

  // So it is with a leftover that she puts on the line.
  claim if self is :set_station(tag, station) {
    day.decides_as(old day)
      and (station.is_blank() or every dish: Text { not day.decision(dish).withdraws(tag) })
  }

  // Only she confirms words, and no other decision takes that back.
  claim @starts_afresh() or self is :confirm_words(_) or day.confirms_as(old day)

  // The next service has the same cards, and no batches, decisions or dishes.
  claim if self is :close(_, _) {
    day.records.cards == before.cards
      and day.is_sample == old day.is_sample
      and day.records.batches.is_empty()
      and day.decisions.is_empty()
      and every leftover in day.records.kept { leftover.batch.station.is_empty() }
  }

  // Its leftovers are those that she ticked, with all that was in them.
  claim if self is :close(service, kept) and kitchen_of(before) returns kitchen {
    has_kept(day.records, before, kitchen, service, kept)
  }

  // Nothing else changes what a leftover remembers, and only she moves one, until the sample goes
  // or she starts over.
  claim self is :close(_, _) | :start_over(_)
    or (self is :load_files(_) and old day.is_sample)
    or (day.records.past == before.past
      and (self is :set_station(_, _) or day.records.kept == before.kept))
  claim if has_sound_leftovers(before)
      and (if self is :start_over(fresh) { has_sound_leftovers(fresh.records) }) {
    has_sound_leftovers(day.records)
  }

  // Throwing a leftover out takes effect, and undoes no decision but a swap to it.
  claim if self is :throw_out(tag) {
    day.only_ends_swaps(old day, tag)
      and not day.has_leftover(tag)
      and day.is_sample == old day.is_sample
  }

  // It stays out for as long as there's a record of it, and no swap brings it back.
  claim self is :close(_, _) | :start_over(_)
    or (self is :load_files(_) and old day.is_sample)
    or day.records.discards == before.discards
    or (self is :throw_out(_) and day.records.discards.starts_with(before.discards))
  claim if (old day).swaps_to_no_discard()
      and (if self is :start_over(fresh) { fresh.swaps_to_no_discard() }) {
    day.swaps_to_no_discard()
  }

  // However new batches are loaded, no old swap or pull hides one of them.
  claim if self is :edit_sample(file) and file.sheet == :batches { day.decisions.is_empty() }
  claim if self is :load_files(files) and any file in files { file.sheet == :batches } {
    day.decisions.is_empty()
  }

  // Once she has a sheet of her own, no made-up row is left to vouch for real food.
  claim if old day.is_sample and any sheet: Sheet { @brings(sheet) } {
    not day.is_sample
      and day.records.kept.is_empty()
      and day.records.past.is_empty()
      and every sheet: Sheet { @brings(sheet) or sheet.is_empty_in(day.records) }
  }

  // A card counts as printed only by printing, and gets on the line only if it's still the new
  // card.
  claim self is :note_printed | :start_over(_) or day.has_printed_nothing_since(old day)
  claim @loads_sheets() or every posted in day.records.cards {
    before.cards.has(posted) or (self is :post_printed and (old day).check().may_post(posted))
  }

  match self {
    :reword(review, wording) => day.reword(review, wording)
    :confirm_words(review) => day.confirm_words(review)
    :set_pulled(dish, is_pulled) => day.set_pulled(dish, is_pulled)
    :serve(dish, tag) => day.serve(dish, tag)
    :cook_again(dish, batch) => day.cook_again(dish, batch)
    :add_batches(rows) => day.add_batches(rows)
    :set_station(leftover, station) => day.set_station(leftover, station)
    :throw_out(leftover) => day.throw_out(leftover)
    :pair(dish, pin) => day.pair(dish, pin)
    :take_down(card) => day.take_down(card)
    :relabel(ingredient, concerns) => day.relabel(ingredient, concerns)
    :correct_undecided => day.correct_undecided()
    :note_printed => day.note_printed()
    :post_printed => day.post_printed()
    :close(service, kept) => day.close(service, kept)
    :load_files(files) => day.load_files(files)
    :edit_sample(sheet) => day.load(sheet)
    :start_over(fresh) => day = fresh
  }
}
