// The four sheets that a manager loads, as they were written, and what earlier services have left.
import json { Json }
import ./cards { Card }
import ./concerns { Concern, in_order }
import ./kitchen { How, Id }
import ./names
import ./written

// Something that's bought in, and what its label says.
pub data Ingredient { name: Text, concerns: List<Concern> = [], note: Text = "" }

// Each of `ingredients` names an ingredient or another recipe.
pub data Recipe { name: Text, ingredients: List<Text> }

// `name` is a batch's number, an ingredient or a recipe.
pub data Use { name: Text, instead_of: Text? = none }

// A batch follows its recipe, except as `used` and `left_out` say. It's on the line if it has a
// station.
pub data Batch {
  number: Text,
  recipe: Text,
  made: Text = "",
  station: Text = "",
  used: List<Use> = [],
  left_out: List<Text> = [],
}

pub data Posted { id: Int, station: Text, card: Card }

// Something that was in a leftover at closing, as it was then. `label` is the key of its name if
// it's an ingredient, and `why_nothing` is there if it's a batch that led back to none.
pub data PastItem {
  name: Text,
  detail: Text,
  label: Text? = none,
  concerns: List<Concern> = [],
  inputs: List<PastInput> = [],
  why_nothing: Text? = none,
}

// A `place` is a position among the past items.
pub data PastInput { place: Int, how: How = :by_recipe, is_shared: Bool = false }

// The service that a leftover was cooked for, and the past item that it is.
pub data Origin { service: Text, place: Int }

// What's in a leftover comes from its past item, and never from its row, which is for cooking
// it again.
pub data Leftover { batch: Batch, origin: Origin }

// A batch that's on hand. It's a leftover if it has an origin.
pub data Pan { batch: Batch, origin: Origin? = none }

// Tells one pan from any other, which a number alone doesn't, since kitchens reuse them.
pub data Tag { number: Text, origin: Origin? = none }

// A batch, by the keys of its number and its recipe, so that it's still known once its row has been
// corrected. A sauce that has no batch on record has no number.
pub data Cooked { number: Text? = none, recipe: Text }

// A leftover that's been thrown out. `cooked` is what had come on record since the one before it
// was, and so may have used this one or any that was thrown out later.
pub data Discard { tag: Tag, cooked: List<Cooked> }

// `kept` has every leftover from the last closing, even one that's among the `discards`, since
// that's still in whatever was made from it. Those that haven't been thrown out are said to be on
// hand. The discards are in the order that they were thrown out.
pub data Records {
  ingredients: List<Ingredient> = [],
  recipes: List<Recipe> = [],
  batches: List<Batch> = [],
  cards: List<Posted> = [],
  kept: List<Leftover> = [],
  past: List<PastItem> = [],
  discards: List<Discard> = [],
}

pub Records is Json { kept as "leftovers" }
pub Origin is Json
pub Tag is Json

pub fn Use.text(self) -> Text {
  if @instead_of is some(planned) { "{@name} instead of {planned}" } else { @name }
}

pub fn batch_id(number: Str) -> Id { :batch(names.key(number)) }

pub fn Pan.tag(self) -> Tag { Tag { number: @batch.number, origin: @origin } }

pub fn Tag.id(self) -> Id {
  if @origin is some(origin) { :past(origin.place) } else { batch_id(@number) }
}

pub fn Tag.text(self) -> Text {
  if @origin is some(origin) { "{@number} of {origin.service}" } else { @number }
}

pub fn Leftover.pan(self) -> Pan { Pan { batch: @batch, origin: @origin } }
pub fn Leftover.tag(self) -> Tag { Tag { number: @batch.number, origin: @origin } }

pub fn Records.is_thrown_out(self, tag: Tag) -> Bool { @discards.any(it => it.tag == tag) }

pub fn Batch.cooked(self) -> Cooked {
  Cooked { number: names.key(@number), recipe: names.key(@recipe) }
}

// How many leftovers had been thrown out when this came on record.
pub fn Records.discards_before(self, cooked: Cooked) -> Size {
  claim result == written.discards_before(self, cooked) and result <= @discards.size

  @discards.find_where(it => it.cooked.has(cooked)) else @discards.size
}

// Making the keys for every row would slow each check, and most days have no need of them.
pub fn Records.discards_before_row(self, batch: Batch) -> Size {
  if @discards.is_empty() { 0 } else { @discards_before(batch.cooked()) }
}

pub fn Records.leftovers_on_hand(self) -> List<Leftover> {
  claim every it: Leftover {
    result.has(it) == (@kept.has(it) and not @is_thrown_out(it.tag()))
  }

  gone = Set.of(@discards.map(it => it.tag))
  @kept.filter(it => not gone.has(it.tag()))
}

// This service's batches, and then the leftovers that are on hand.
pub fn Records.pans(self) -> List<Pan> {
  claim every batch in @batches { result.has(Pan { batch }) }
  claim every it in @kept { @is_thrown_out(it.tag()) or result.has(it.pan()) }
  claim every pan in result {
    pan.origin is none
      or (not @is_thrown_out(pan.tag()) and any it in @kept { it.origin == pan.origin })
  }

  @batches.map(batch => Pan { batch }) + @leftovers_on_hand().map(leftover => leftover.pan())
}

pub fn Records.batch(self, number: Str) -> Batch? {
  key = names.key(number)
  @batches.first_where(batch => names.key(batch.number) == key)
}

pub fn Records.pans_of(self, recipe: Str) -> List<Pan> {
  key = names.key(recipe)
  @pans().filter(pan => names.key(pan.batch.recipe) == key)
}

pub fn Records.pans_numbered(self, number: Str) -> List<Pan> {
  key = names.key(number)
  @pans().filter(pan => names.key(pan.batch.number) == key)
}

pub fn Records.thrown_out_numbered(self, number: Str) -> List<Pan> {
  tags = @discards.map(it => it.tag).filter(tag => names.are_same(tag.number, number))
  @kept.filter(it => tags.has(it.tag())).map(it => it.pan())
}

// What each label says, by the key of its name. Labels that share a name are added together.
fn labels_of(ingredients: [Ingredient]) -> Map<Text, Ingredient> {
  var labels = Map<Text, Ingredient>()
  for it in ingredients {
    edit label = labels.get_or_insert(names.key(it.name), Ingredient { name: it.name })
    label.concerns = in_order(label.concerns + it.concerns)
  }

  labels
}

// Each label that a new sheet takes something off, with just what it loses.
pub fn Records.lost_from_labels(self, fresh: [Ingredient]) -> List<Ingredient> {
  new_labels = labels_of(fresh)
  labels_of(@ingredients).values().filter_map(label => {
    kept = (try new_labels.get(names.key(label.name))).concerns
    lost = label.concerns.filter(it => it != :unknown and not kept.has(it))
    if lost.is_empty() { none } else { Ingredient { ..label, concerns: lost } }
  })
}
