// What the sheets say went into what, stated from their rows alone. Only claims read this. It
// shares nothing with cooking.stet, which is proved against it, but the keys of names.
import ./concerns { Concern }
import ./kitchen { Id }
import ./names { key }
import ./records { Batch, Ingredient, Recipe }

pub spec fn has_label(ingredients: [Ingredient], name_key: Str) -> Bool {
  any ingredient in ingredients { key(ingredient.name) == name_key }
}

pub spec fn has_recipe(recipes: [Recipe], name_key: Str) -> Bool {
  any recipe in recipes { key(recipe.name) == name_key }
}

pub spec fn has_number(batches: [Batch], name_key: Str) -> Bool {
  any batch in batches { key(batch.number) == name_key }
}

pub spec fn is_cooked(batches: [Batch], name_key: Str) -> Bool {
  any batch in batches { key(batch.recipe) == name_key }
}

pub spec fn is_called_for(recipes: [Recipe], name_key: Str) -> Bool {
  any recipe in recipes {
    any line in recipe.ingredients { key(line) == name_key }
  }
}

pub spec fn is_labeled(ingredients: [Ingredient], name_key: Str, concern: Concern) -> Bool {
  any it in ingredients { key(it.name) == name_key and it.concerns.has(concern) }
}

pub spec fn has_line(recipes: [Recipe], name_key: Str, line: Str) -> Bool {
  any recipe in recipes {
    key(recipe.name) == name_key and recipe.ingredients.has(line)
  }
}

pub spec fn is_batch_of(batches: [Batch], number_key: Str, recipe_key: Str) -> Bool {
  any batch in batches {
    key(batch.number) == number_key and key(batch.recipe) == recipe_key
  }
}
