// Service after service, against a plain model that has no map. A leftover there is just what was
// in it, and the foods that went into it.
import json
import ./rules/changes { Change }
import ./rules/concerns { Concern }
import ./rules/day { Day }
import ./rules/explain { Part, parts_of }
import ./rules/kitchen { Id }
import ./rules/pairing { Dish }
import ./rules/records { Batch, Ingredient, Recipe, Records, Tag, Use, batch_id }
import ./rules/sheets { Loaded, Sheet }

type Food = stock | flour | rice
type Number = one | two | three

table Sauce | food: Food {
  broth     | :stock
  gravy     | :flour
  pie       | :rice
}

table Label | concerns: List<Concern> {
  plain     | []
  fishy     | [:fish]
  meaty     | [:fish, :meat]
  soy       | [:soy]
  blank     | [:unknown]
}

type Used = List<Number> where it.size <= 2
data Row { sauce: Sauce, is_served: Bool, used: Used }

// A `u8` picks one of the batches on hand, or has a bit for each.
type Step =
  | add(Map<Number, Row>)
  | replace(Map<Number, Row>)
  | relabel(Food, Label?)
  | set_layered(Bool)
  | close(u8)
  | set_served(u8, Bool)
  | throw_out(u8)
  | swap(Sauce, u8)
  | pull(Sauce)
  | reopen

// `unrecorded` are the sauces in it that have no batch on record.
data Contents {
  concerns: Set<Concern> = Set(),
  foods: Set<Food> = Set(),
  unrecorded: Set<Sauce> = Set(),
}

fn Contents.add(edit self, more: Contents) {
  for it in more.concerns { @concerns.add(it) }
  for it in more.foods { @foods.add(it) }
  for it in more.unrecorded { @unrecorded.add(it) }
}

// `kept` is what a leftover had at closing, and `serial` tells it from every other batch.
data Pot { serial: Int, number: Number, row: Row, kept: Contents? = none }

// A batch's number and sauce, or just a sauce that has no batch on record.
type Cook = (Number?, Sauce)

// A leftover that's been thrown out, and all that had been on record by then.
data Waste { pot: Pot, earlier: List<Cook> }

// If the recipes are layered, each sauce calls for the one before it. `swaps` has all that a
// swapped dish has been given.
data Model {
  labels: List<Label?> = [some(:fishy), some(:plain), some(:plain)],
  is_layered: Bool = true,
  pots: List<Pot> = [],
  bin: List<Waste> = [],
  swaps: Map<Sauce, List<Int>> = Map(),
  pulled: List<Sauce> = [],
  serials: Int = 0,
}

fn Model.base_of(self, sauce: Sauce) -> Sauce? {
  if @is_layered { Sauce.all.get(Int(sauce) - 1) } else { none }
}

fn Model.bought(self, food: Food) -> Contents {
  Contents { concerns: Set.of((@labels[Int(food)] else :blank).concerns), foods: Set.of([food]) }
}

const mystery = Contents { concerns: Set.of([Concern.unknown]) }

fn Model.pots_for(self, cook: Cook) -> List<Pot> {
  @pots + @bin.filter(it => it.earlier.has(cook)).map(it => it.pot)
}

// `depth` is more than the longest way round, since rows may name each other.
fn Model.in_any(self, pots: [Pot], sauce: Sauce, depth: Int) -> Contents {
  var all = Contents {}
  for pot in pots.filter(pot => pot.row.sauce == sauce) { all.add(@contents(pot, depth)) }
  if pots.all(pot => pot.row.sauce != sauce) {
    all.unrecorded.add(sauce)
    all.add(mystery)
    all.add(@bought(sauce.food))
    if @base_of(sauce) is some(base) { all.add(@in_any(@pots_for((none, sauce)), base, depth)) }
  }

  all
}

fn Model.contents(self, pot: Pot, depth: Int = 3) -> Contents {
  var all = pot.kept else @bought(pot.row.sauce.food)
  if pot.kept is some(kept) {
    for food in kept.foods {
      if @labels[Int(food)] is not none { all.add(@bought(food)) }
    }
  }

  if pot.kept is not none or depth == 0 { return all }

  pots = @pots_for((pot.number, pot.row.sauce))
  var base = @base_of(pot.row.sauce)
  for number in pot.row.used {
    meant = pots.filter(it => it.number == number and it.serial != pot.serial)
    for it in meant { all.add(@contents(it, depth - 1)) }
    if meant.is_empty() {
      all.add(mystery)
      for it in @bin.filter(it => it.pot.number == number) { all.add(@contents(it.pot)) }
    } else if meant.all(it => it.row.sauce == base) {
      base = none
    }
  }

  if base is some(sauce) { all.add(@in_any(pots, sauce, depth - 1)) }
  all
}

// This service's batches come before the leftovers, as they do on the page.
fn Model.add(edit self, rows: Map<Number, Row>) {
  cooked = copy @pots.filter(pot => pot.kept is none)
  if cooked.any(pot => rows.get(pot.number) is some(row) and row != pot.row) { return }
  for number, row in rows {
    if cooked.any(pot => pot.number == number) { continue }
    @serials += 1
    @pots.insert(@pots.count(pot => pot.kept is none), Pot { serial: @serials, number, row })
    if row.is_served and edit @swaps.get(row.sauce) is some(given) { given.push(@serials) }
  }
}

fn Model.throw_out(edit self, leftover: Pot) {
  var earlier = copy (@bin.last()?.earlier else [])
  for pot in @pots.filter(pot => pot.kept is none) {
    earlier.push((pot.number, pot.row.sauce))
    for sauce in @contents(pot).unrecorded { earlier.push((none, sauce)) }
  }

  @bin.push(Waste { pot: leftover, earlier })
  @pots.retain(pot => pot.serial != leftover.serial)
  @swaps.retain((_, given) => given[0] != leftover.serial)
}

fn pick<T: Copy>(items: [T], at: u8) -> T? { items.get(at % max(items.size, 1)) }

fn ticked<T: Copy>(items: [T], bits: u8) -> List<T> {
  var chosen = List<T>()
  for at, item in items {
    if (bits >> (at % 8)) & 1 == 1 { chosen.push(item) }
  }

  chosen
}

fn Model.apply(edit self, step: Step) {
  match step {
    :add(rows) => @add(rows)
    :replace(rows) => {
      @pots.retain(pot => pot.kept is not none)
      (@swaps, @pulled) = (Map(), [])
      @add(rows)
    }
    :relabel(food, label) => @labels[Int(food)] = label
    :set_layered(is_layered) => @is_layered = is_layered
    :close(bits) => {
      @pots = ticked(@pots, bits).map(pot => Pot {
        ..pot,
        row: Row { ..pot.row, is_served: false },
        kept: Contents { ..@contents(pot), unrecorded: Set() },
      })

      (@swaps, @pulled, @bin) = (Map(), [], [])
    }
    :set_served(at, is_served) => {
      pot = copy (pick(@pots.filter(pot => pot.kept is not none), at) else return)
      for edit it in @pots {
        if it.serial == pot.serial { it.row.is_served = is_served }
      }

      if is_served and edit @swaps.get(pot.row.sauce) is some(given) { given.push(pot.serial) }
    }
    :throw_out(at) =>
      @throw_out(copy (pick(@pots.filter(pot => pot.kept is not none), at) else return))
    :swap(sauce, at) => if pick(@pots, at) is some(pot) { @swaps[sauce] = [pot.serial] }
    :pull(sauce) => @pulled.push(sauce)
    :reopen => {}
  }
}

// What a sauce's dish is served from, which is nothing if it has no swap and no batch on the line.
fn Model.served(self, sauce: Sauce) -> List<Pot> {
  on_line = @pots.filter(pot => pot.row.sauce == sauce and pot.row.is_served)
  given = @swaps.get(sauce) else return on_line
  @pots.filter(pot => pot.serial == given[0] or (on_line.has(pot) and given.has(pot.serial)))
}

fn Model.concerns(self, pots: [Pot]) -> List<Concern> {
  found = pots.map(pot => @contents(pot))
  Concern.all.filter(concern => found.any(it => it.concerns.has(concern)))
}

// The sheets of ingredients and recipes that the model has.
fn Model.sheets(self) -> Change {
  ingredients = Food.all.filter_map(food => {
    Ingredient { name: food.name, concerns: (try @labels[Int(food)]).concerns }
  })

  recipes = Sauce.all.flat_map(sauce => {
    lines: List<Text> = [sauce.food.name, @base_of(sauce)?.name else sauce.food.name]
    [Recipe { name: sauce.name, ingredients: lines }]
  })

  records = Records { ingredients, recipes }
  :load_files([Loaded { sheet: :ingredients, records }, Loaded { sheet: :recipes, records }])
}

fn batches_of(rows: Map<Number, Row>) -> List<Batch> {
  rows.map((number, row) => Batch {
    number: number.name,
    recipe: row.sauce.name,
    station: if row.is_served { "Hot" } else { "" },
    used: row.used.map(it => Use { name: it.name }),
  })
}

fn change_for(day: Day, step: Step, after: Model) -> Change? {
  tags = day.records.pans().map(pan => pan.tag())
  match step {
    :add(rows) => :add_batches(batches_of(rows))
    :replace(rows) =>
      :load_files([Loaded { sheet: :batches, records: Records { batches: batches_of(rows) } }])
    :relabel(_, _) | :set_layered(_) => after.sheets()
    :close(bits) => :close("Lunch", ticked(tags, bits))
    :set_served(at, is_served) => {
      tag = try pick(tags.filter(tag => tag.origin is not none), at)
      :set_station(tag, if is_served { "Hot" } else { "" })
    }
    :throw_out(at) => :throw_out(try pick(tags.filter(tag => tag.origin is not none), at))
    :swap(sauce, at) => :serve(
      Dish { id: "hot\n{sauce.name}", name: sauce.name, station: "Hot", batches: [] },
      try pick(tags, at),
    )
    :pull(sauce) => :set_pulled("hot\n{sauce.name}", true)
    :reopen => :start_over(json.decode<Day>(json.encode(day)))
  }
}

// Every layer of this service's batches, which throwing something out mustn't change.
fn in_batches(day: Day) -> List<Part> {
  parts_of(day.check().kitchen, day.records.batches.map(it => batch_id(it.number)))
}

fn compare(steps: [Step]) {
  var day = Day {}, model = Model {}
  model.sheets().apply(edit day)
  for step in steps {
    model.apply(step)
    before = copy day
    if change_for(day, step, model) is some(change) { change.apply(edit day) }

    check = day.check()
    if step is :throw_out(_) { expect in_batches(day) == in_batches(before) }
    in_pans = day.records.pans().map(pan => check.kitchen.findings([pan.tag().id()]))
    expect in_pans.map(found => found.map(it => it.concern))
      == model.pots.map(pot => model.concerns([pot]))
    for sauce in Sauce.all {
      served = model.served(sauce)
      review = check.review_of("hot\n{sauce.name}")
      expect (review is none) == served.is_empty()
      if review is some(it) {
        expect it.findings.map(finding => finding.concern) == model.concerns(served)
        expect it.served().size == served.size and it.decision.is_pulled == model.pulled.has(sauce)
      }
    }
  }
}

type Steps = List<Step> where it.size <= 16
type FewSteps = List<Step> where it.size <= 4
data Service { rows: Map<Number, Row>, during: FewSteps, kept: u8 }

test "any steps from one service to the next agree with a plain model" (steps: Steps) {
  compare(steps)
}

// Steps that are drawn freely seldom carry a leftover far.
test "four services in a row agree with a plain model" (services: [Service; 4]) {
  compare(services.flat_map(it => [Step.add(it.rows)] + it.during + [Step.close(~it.kept)]))
}

data Round { rows: Map<Number, Row>, is_new_sheet: Bool, during: FewSteps, thrown: u8 }

test "throwing out leftovers as rows come in agrees with a plain model" (
  yesterday: Map<Number, Row>,
  rounds: [Round; 3],
) {
  compare(
    [Step.add(yesterday), Step.close(255)] + rounds.flat_map(it => {
      rows = if it.is_new_sheet { Step.replace(it.rows) } else { Step.add(it.rows) }
      [rows] + it.during + [Step.throw_out(it.thrown)]
    })
  )
}
