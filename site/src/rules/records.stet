// The four sheets that a manager loads, as they were written.
import json { Json }
import ./cards { Card }
import ./concerns { Concern, in_order }
import ./names

// Something that's bought in, and what its label says.
pub data Ingredient { name: Text, concerns: List<Concern> = [], note: Text = "" }

// Each of `ingredients` names an ingredient or another recipe.
pub data Recipe { name: Text, ingredients: List<Text> }

// `name` is a batch's number, an ingredient or a recipe.
pub data Use { name: Text, instead_of: Text? = none }

// A batch follows its recipe, except as `used` and `left_out` say. It's on the line if it has a
// station.
pub data Batch {
  number: Text,
  recipe: Text,
  made: Text = "",
  station: Text = "",
  used: List<Use> = [],
  left_out: List<Text> = [],
}

pub data Posted { id: Int, station: Text, card: Card }

pub data Records {
  ingredients: List<Ingredient> = [],
  recipes: List<Recipe> = [],
  batches: List<Batch> = [],
  cards: List<Posted> = [],
}

pub Records is Json

pub fn Use.text(self) -> Text {
  if @instead_of is some(planned) { "{@name} instead of {planned}" } else { @name }
}

pub fn Records.batch(self, number: Str) -> Batch? {
  key = names.key(number)
  @batches.first_where(batch => names.key(batch.number) == key)
}

pub fn Records.batches_of(self, recipe: Str) -> List<Batch> {
  key = names.key(recipe)
  @batches.filter(batch => names.key(batch.recipe) == key)
}

// What each label says, by the key of its name. Labels that share a name are added together.
fn labels_of(ingredients: [Ingredient]) -> Map<Text, Ingredient> {
  var labels = Map<Text, Ingredient>()
  for it in ingredients {
    edit label = labels.get_or_insert(names.key(it.name), Ingredient { name: it.name })
    label.concerns = in_order(label.concerns + it.concerns)
  }

  labels
}

// Each label that a new sheet takes something off, with just what it loses.
pub fn Records.lost_from_labels(self, fresh: [Ingredient]) -> List<Ingredient> {
  new_labels = labels_of(fresh)
  labels_of(@ingredients).values().filter_map(label => {
    kept = (try new_labels.get(names.key(label.name))).concerns
    lost = label.concerns.filter(it => it != :unknown and not kept.has(it))
    if lost.is_empty() { none } else { Ingredient { ..label, concerns: lost } }
  })
}
