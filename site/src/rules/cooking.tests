import ../pilaf { Pilaf }
import ../thursday { batch_headings, found_in }
import ./concerns { Concern }
import ./records { Ingredient, Recipe, batch_id }
import ./sheets

const pantry: List<Ingredient> = [
  Ingredient { name: "Plain stock" },
  Ingredient { name: "Fish stock", concerns: [:fish] },
  Ingredient { name: "Butter", concerns: [:milk] },
  Ingredient { name: "Rice" },
]

const book: List<Recipe> = [
  Recipe { name: "Broth", ingredients: ["Plain stock"] },
  Recipe { name: "Risotto", ingredients: ["Rice", "broth", "Butter"] },
]

const plain_broth = Batch { number: "B1", recipe: "Broth" }

const fishy_broth = Batch {
  number: "B2",
  recipe: "Broth",
  used: [Use { name: "Fish stock", instead_of: "plain  STOCK" }],
}

fn risotto(used: List<Use>, left_out: List<Text> = []) -> Batch {
  Batch { number: "R", recipe: "Risotto", used, left_out }
}

// The concerns in the last of the batches.
fn found(batches: List<Batch>, ingredients: List<Ingredient> = pantry) -> List<Concern> {
  kitchen = kitchen_of(Records { ingredients, recipes: book, batches })
  served = batch_id(batches[batches.size - 1].number)
  kitchen.findings([served]).map(finding => finding.concern)
}

test "a dish has the allergens of the batch that it was made from, and not of another" {
  expect found([plain_broth, fishy_broth, risotto([Use { name: "b2" }])]) == [:milk, :fish]
  expect found([plain_broth, fishy_broth, risotto([Use { name: "B1" }])]) == [:milk]
}

test "if the record doesn't say which batch was used, they all count" {
  expect found([plain_broth, fishy_broth, risotto([])]) == [:milk, :fish]
}

test "a preparation with no batch on record is unknown, and its recipe still counts" {
  ingredients = pantry + [Ingredient { name: "plain stock", concerns: [:celery] }]
  expect found([risotto([])], ingredients: ingredients) == [:milk, :celery, :unknown]
}

test "an ingredient stays in unless the record takes out that very one" {
  expect found([plain_broth, risotto([], left_out: ["butter"])]) == []
  expect found([plain_broth, risotto([], left_out: ["Buter"])]) == [:milk, :unknown]
  expect found([plain_broth, risotto([Use { name: "Rice", instead_of: "Buter" }])])
    == [:milk, :unknown]
  expect found([plain_broth, risotto([Use { name: "Butter" }], left_out: ["Butter"])]) == [:milk]
}

test "a name or a recipe that isn't on any sheet has unknown contents" {
  expect found([plain_broth, risotto([Use { name: "B9" }])]) == [:milk, :unknown]
  expect found([Batch { number: "X", recipe: "Surprise" }]) == [:unknown]
  records = Records { ingredients: pantry, batches: [risotto([Use { name: "B9" }])] }
  expect unmatched_names(records) == ["B9"]
}

test "words after “instead of” that no sheet has are unknown, in all that's made from the batch" {
  muddled = Batch { ..fishy_broth, used: [Use { name: "Fish stock", instead_of: "Rice, Ham" }] }
  expect found([muddled, risotto([Use { name: "B2" }])]) == [:milk, :fish, :unknown]
}

test "a substitution that's written under Left out isn't lost" {
  misplaced = Batch { ..plain_broth, left_out: ["Fish stock Instead of Plain stock"] }
  expect found([misplaced]) == [:unknown]
}

test "a recipe's line can be replaced even if it has no label" {
  expect found([fishy_broth], ingredients: pantry[1..]) == [:fish]
}

test "something that's served as it's bought needs no recipe" {
  expect found([Batch { number: "X", recipe: "Butter" }]) == [:milk]
}

test "a name that's both bought and made stands for both" {
  ingredients = pantry + [Ingredient { name: "Broth", concerns: [:soy] }]
  expect found([fishy_broth, risotto([])], ingredients: ingredients) == [:milk, :fish, :soy]
}

test "a recipe that's named after its ingredient doesn't vouch for itself" {
  recipes: List<Recipe> = [Recipe { name: "Tofu", ingredients: ["Tofu"] }]
  batches: List<Batch> = [
    Batch { number: "T1", recipe: "Tofu" },
    Batch { number: "T2", recipe: "Tofu", used: [Use { name: "T1" }] },
  ]
  records = Records { recipes, batches }
  expect unmatched_names(records) == ["Tofu"]
  expect kitchen_of(records).findings([:batch("t1")]).map(it => it.concern) == [:unknown]
  expect kitchen_of(records).inputs(:batch("t2")).map(it => it.id)
    == [:ingredient("tofu"), :batch("t1")]
}

test "a batch that replaces one line doesn't also answer for another" {
  extra_broth = Use { name: "B1", instead_of: "Butter" }
  expect found([plain_broth, fishy_broth, risotto([extra_broth])]) == [:fish]
}

test "each input says how it got there" {
  used = [Use { name: "Fish stock", instead_of: "Butter" }, Use { name: "R0" }]
  batches = [plain_broth, Batch { number: "R0", recipe: "Risotto" }, risotto(used)]
  kitchen = kitchen_of(Records { ingredients: pantry, recipes: book, batches })
  expect kitchen.inputs(:batch("r")).map(input => input.how)
    == [:by_recipe, :assumed, :instead_of("Butter"), :added]
}

table Food   | text: Str          | concern: Concern? {
  peanut_oil | "Peanut oil"       | :peanuts
  butter     | "Butter"           | :milk
  tomatoes   | "Tomatoes, canned" | none
}

table Line | text: Str {
  stock    | "Plain stock"
  oil      | "Olive oil"
}

table Joint | text: Str {
  semicolon | "; "
  new_line  | "\n"
  comma     | ", "
  word      | " and "
  plus      | " + "
  slash     | "/"
  period    | ". "
  space     | " "
}

type Uses = List<(Joint, Food, Line?)> where it.size <= 4

test "whatever a row says went in reaches the dish, or else its contents are unknown" (uses: Uses) {
  var used = ""
  for at, (joint, food, replaced) in uses {
    if at > 0 { used.add(joint.text) }
    used.add(food.text)
    if replaced is some(line) { used.add(" instead of {line.text}") }
  }

  in_dish = Pilaf { used }.found()
  said = in_order(uses.filter_map(use => use.1.concern))
  expect in_dish == said or in_dish.has(:unknown)

  // Calling everything unknown won't do.
  if uses.all(use => use.0 is :semicolon | :new_line) { expect in_dish == said }
}

test "under Left out, any words but a name may hide what went in" (line: Line, remark: Text) {
  left_out = "{line.text} {remark} Fish stock"
  expect found([Batch { ..plain_broth, left_out: [left_out] }]) == [:unknown]
}

test "a line of the recipe or a blank under Left out hides nothing" {
  expect Pilaf { left_out: each("olive OIL", "None", "N/A", "-", "—") }.found() == []
}

test "nothing that went in is lost if a row has no quotes" (uses: Uses) {
  var used = ""
  for at, (joint, food, _) in uses {
    if at > 0 {
      used.add(if joint == :semicolon { "; " } else { ", " })
    }

    used.add(food.text)
  }

  var day = Pilaf { recipe: "Rice; Honey" }.hall().day()
  rows = sheets.read("{batch_headings}\nB2,Pilaf,Hot,{used}") catch _ {
    expect used.split(',').list().size > 2  // It has more cells than headings.
    return
  }

  day.add_batches(rows.records.batches)
  in_dish = found_in(day, "Pilaf")
  expect in_dish.has(:unknown) or uses.filter_map(use => use.1.concern).all(it => in_dish.has(it))
}

test "a batch's number or a sauce's ingredient isn't a line of the dish's recipe" {
  left_out = each("B1", "Plain stock", "Risotto")
  expect found([plain_broth, risotto([], left_out: [left_out])]) == [:milk, :unknown]
}

// The model works on a small world, where one name may be an ingredient, a recipe and a batch.
type Name = a | b | c | d | e

// Every ingredient has `food`, so a batch without it leads back to none.
type Allergen = milk | fish | unknown | food
data Log { recipe: Name, used: List<(Name, Name?)>, left_out: List<Name> }
data World { labels: List<(Name, Allergen?)>, lines: List<(Name, Name)>, logs: Map<Name, Log> }
data Known { names: List<Name> = [], batches: List<Name> = [] }

fn World.has_label(self, name: Name) -> Bool { @labels.any(label => label.0 == name) }

fn World.has_name(self, name: Name) -> Bool {
  @has_label(name)
    or @lines.any(line => line.0 == name or line.1 == name)
    or @logs.any((number, log) => number == name or log.recipe == name)
}

fn World.lines_of(self, recipe: Name) -> List<Name> {
  @lines.filter(line => line.0 == recipe).map(line => line.1)
}

// Whether using `name` brings the allergen, given the names and batches that are known to so far.
fn World.name_has(self, name: Name, allergen: Allergen, known: Known) -> Bool {
  batches = @logs.keys().filter(number => number == name or @logs.get(number)?.recipe == name)
  is_cooked = @logs.any((_, log) => log.recipe == name)
  uncooked = if is_cooked { List<Name>() } else { @lines_of(name) }
  is_mystery = not uncooked.is_empty() or (batches.is_empty() and not @has_label(name))
  is_bought = @has_label(name) or (batches.is_empty() and uncooked.is_empty())

  @labels.has((name, allergen))
    or (is_bought and allergen == :food)
    or (is_mystery and allergen == :unknown)
    or batches.any(number => known.batches.has(number))
    or uncooked.any(line => @line_has(line, name, allergen, known))
}

fn World.label_has(self, name: Name, allergen: Allergen) -> Bool {
  allergen == :food
    or @labels.has((name, allergen))
    or (allergen == :unknown and not @has_label(name))
}

fn World.line_has(self, line: Name, recipe: Name, allergen: Allergen, known: Known) -> Bool {
  if line == recipe { @label_has(line, allergen) } else { known.names.has(line) }
}

fn World.batch_has(self, number: Name, log: Log, allergen: Allergen, known: Known) -> Bool {
  var lines = @lines_of(log.recipe)
  if lines.is_empty() and @has_label(log.recipe) { lines.push(log.recipe) }
  if lines.is_empty() and allergen == :unknown { return true }

  if allergen == :unknown and log.left_out.any(name => not lines.has(name)) { return true }
  for (name, replaced) in log.used {
    if allergen == :unknown and replaced is some(words) and not @has_name(words) { return true }
    if allergen == :unknown and name == number and not @has_label(name) { return true }
    filled = if replaced is none { @logs.get(name)?.recipe } else { none }
    lines.retain(line => line != replaced and (line != filled or line == log.recipe))
  }

  lines.any(line => not log.left_out.has(line) and @line_has(line, log.recipe, allergen, known))
    or log.used.any(use => known.names.has(use.0))
    or log.used.any(use => use.0 == log.recipe and @label_has(use.0, allergen))
}

// Spreads the allergen a step at a time, for more steps than the longest chain can have.
fn World.batches_with(self, allergen: Allergen) -> List<Name> {
  with_food = if allergen == :unknown { @batches_with(:food) } else { @logs.keys() }
  var known = Known {}
  for _ in 0..12 {
    known = Known {
      names: Name.all.filter(name => @name_has(name, allergen, known)),
      batches: @logs
        .filter(
          (number, log) => not with_food.has(number) or @batch_has(number, log, allergen, known)
        )
        .keys(),
    }
  }

  known.batches
}

fn World.records(self) -> Records {
  Records {
    ingredients: @labels.map(((name, allergen)) => Ingredient {
      name: name.name,
      concerns: Concern.all.filter(concern => concern.name == allergen?.name),
    }),
    recipes: @lines.map(((name, line)) => Recipe { name: name.name, ingredients: [line.name] }),
    batches: @logs.map((number, log) => Batch {
      number: number.name,
      recipe: log.recipe.name,
      used: log.used.map(use => Use { name: use.0.name, instead_of: use.1.map(it => "{it.name}") }),
      left_out: log.left_out.map(name => "{name.name}"),
    }),
  }
}

test "the sheets are read as a plain model reads them" (world: World) {
  kitchen = kitchen_of(world.records())
  for allergen in [Allergen.milk, :fish, :unknown] {
    expect world.batches_with(allergen) == world.logs.keys().filter(number => {
      kitchen.findings([batch_id(number.name)]).any(it => it.concern.name == allergen.name)
    })
  }
}
