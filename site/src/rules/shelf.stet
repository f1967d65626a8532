// The leftovers, by the keys of their numbers and recipes. The `Shelf` has all that were kept, and
// `OnHand` sees just those that hadn't been thrown out by some time.
import ./kitchen { Id }
import ./names
import ./records { Discard, Leftover, Records, Tag }
import ./written

// It was still on hand when `outlasted` others had been thrown out.
data Keys { number: Text, recipe: Text, place: Int, outlasted: Size }

spec fn Keys.are_of(self, leftover: Leftover) -> Bool {
  @number == names.key(leftover.batch.number)
    and @recipe == names.key(leftover.batch.recipe)
    and @place == leftover.origin.place
}

pub type Shelf { keys: List<Keys>, pub readonly records: ProofOnly<Records> }
  claim @keys.size == @records.kept.size and every at, it in @records.kept {
    @keys[at].are_of(it) and outlasts(it, @records.discards, @keys[at].outlasted)
  }

// It's none of the first `count` discards, and it's the next one if there are more.
spec fn outlasts(leftover: Leftover, discards: [Discard], count: Int) -> Bool {
  0 <= count <= discards.size
    and (every at in 0..count { discards[at].tag != leftover.tag() })
    and (count == discards.size or discards[count].tag == leftover.tag())
}

fn positions_of(discards: [Discard]) -> Map<Tag, Size> {
  claim every it in discards { result.has(it.tag) }
  claim every tag, at in result {
    discards.get(at)?.tag == tag and every earlier in 0..at { discards[earlier].tag != tag }
  }

  var positions = Map<Tag, Size>()
  for at, it in discards { _ = positions.get_or_insert(it.tag, at) }

  positions
}

pub fn Shelf.new(records: Records) -> Shelf {
  claim result.records == records

  positions = positions_of(records.discards)
  keys = records.kept.map(it => Keys {
    number: names.key(it.batch.number),
    recipe: names.key(it.batch.recipe),
    place: it.origin.place,
    outlasted: positions.get(it.tag()) else records.discards.size,
  })

  Shelf { keys, records: proof_only(records) }
}

// Those that have this number, whether or not they've been thrown out.
pub fn Shelf.numbered(self, key: Str) -> List<Id> {
  claim every id: Id {
    result.has(id) == (id is :past(place) and written.numbers_leftover(@records.kept, key, place))
  }

  @keys.filter(it => it.number == key).map(it => Id.past(it.place))
}

pub type OnHand { keys: [Keys], thrown_out: Size, pub readonly all: ProofOnly<List<Leftover>> }
  claim every leftover in @all {
    any it in @keys { it.outlasted >= @thrown_out and it.are_of(leftover) }
  }
  claim every it in @keys {
    it.outlasted < @thrown_out or any leftover in @all { it.are_of(leftover) }
  }

pub fn Shelf.on_hand_after(self, thrown_out: Size) -> OnHand {
  proved require thrown_out <= @records.discards.size
  claim result.all == written.after_discards(@records, thrown_out).kept

  spec all = written.after_discards(@records, thrown_out).kept
  OnHand { keys: @keys, thrown_out, all: proof_only(all) }
}

pub fn OnHand.has_number(self, key: Str) -> Bool {
  claim result == written.has_leftover_numbered(@all, key)

  @keys.any(it => it.outlasted >= @thrown_out and it.number == key)
}

pub fn OnHand.has_recipe(self, key: Str) -> Bool {
  claim result == written.has_leftover_of(@all, key)

  @keys.any(it => it.outlasted >= @thrown_out and it.recipe == key)
}

// Those that have this number, or are of this recipe.
pub fn OnHand.named(self, key: Str) -> List<Id> {
  claim every id: Id {
    result.has(id) == (id is :past(place) and written.names_leftover(@all, key, place))
  }

  claim result.is_empty()
    == not (written.has_leftover_numbered(@all, key) or written.has_leftover_of(@all, key))

  @keys
    .filter(it => it.outlasted >= @thrown_out and (it.number == key or it.recipe == key))
    .map(it => Id.past(it.place))
}

pub fn OnHand.numbered(self, key: Str) -> List<Id> {
  claim every id: Id {
    result.has(id) == (id is :past(place) and written.numbers_leftover(@all, key, place))
  }

  @keys.filter(it => it.outlasted >= @thrown_out and it.number == key).map(it => Id.past(it.place))
}

// Whether all that have this number are of this recipe.
pub fn OnHand.are_all_of(self, number: Str, recipe: Str) -> Bool {
  claim result == not written.has_leftover_of_another(@all, number, recipe)

  @keys.all(it => it.outlasted < @thrown_out or it.number != number or it.recipe == recipe)
}
