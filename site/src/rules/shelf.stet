// The leftovers, by the keys of their numbers and recipes.
import ./kitchen { Id }
import ./names
import ./records { Leftover }
import ./written

data Keys { number: Text, recipe: Text, place: Int }

pub type Shelf { keys: List<Keys>, pub readonly all: ProofOnly<List<Leftover>> }
  claim @keys.size == @all.size and every at, it in @all {
    @keys[at].number == names.key(it.batch.number)
      and @keys[at].recipe == names.key(it.batch.recipe)
      and @keys[at].place == it.origin.place
  }

pub fn Shelf.new(leftovers: List<Leftover>) -> Shelf {
  claim result.all == leftovers

  keys = leftovers.map(it => Keys {
    number: names.key(it.batch.number),
    recipe: names.key(it.batch.recipe),
    place: it.origin.place,
  })

  Shelf { keys, all: proof_only(leftovers) }
}

pub fn Shelf.has_number(self, key: Str) -> Bool {
  claim result == written.has_kept_number(@all, key)

  @keys.any(it => it.number == key)
}

pub fn Shelf.has_recipe(self, key: Str) -> Bool {
  claim result == written.is_kept(@all, key)

  @keys.any(it => it.recipe == key)
}

// Those that have this number, or are of this recipe.
pub fn Shelf.named(self, key: Str) -> List<Id> {
  claim every id: Id {
    result.has(id) == (id is :past(place) and written.names_leftover(@all, key, place))
  }

  claim result.is_empty() == not (written.has_kept_number(@all, key) or written.is_kept(@all, key))

  @keys.filter(it => it.number == key or it.recipe == key).map(it => Id.past(it.place))
}

pub fn Shelf.numbered(self, key: Str) -> List<Id> {
  claim every id: Id {
    result.has(id) == (id is :past(place) and written.numbers_leftover(@all, key, place))
  }

  @keys.filter(it => it.number == key).map(it => Id.past(it.place))
}

// Whether all that have this number are of this recipe.
pub fn Shelf.are_all_of(self, number: Str, recipe: Str) -> Bool {
  claim result == not written.is_kept_as_another(@all, number, recipe)

  @keys.all(it => it.number != number or it.recipe == recipe)
}
