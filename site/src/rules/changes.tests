// A day's work in any order, against a plain model of two dishes.
import json
import ./recook { cooked_again }
import ./records { Pan }
import ./review { Status }
import ./sheets { Sheet }

fn text_of(sheet: Sheet) -> Str {
  match sheet {
    :cards => "Card,Station,Contains,Claims\nSoup,Hot,none,Vegan"
    :recipes => "Recipe,Ingredients\nSoup,stock\nPilaf,Soup"
    :ingredients => "Ingredient,Contains\nstock,none\nanchovy,fish"
    :batches => """
      Batch,Recipe,Station,Used,Left out
      soup 0,Soup
      soup 1,Soup,Hot,anchovy instead of stock
      pilaf 0,Pilaf,,soup 0
      pilaf 1,Pilaf,Hot,soup 1; tub
      """
  }
}

fn morning() -> Day {
  var day = Day {}
  Change.load_files(Sheet.all.map(sheet => sheets.read(text_of(sheet)))).apply(edit day)
  day
}

type Food = stock | anchovy | tub

table Course | as_cooked: List<Food> | cooked_again: List<Food> {
  soup       | [:anchovy]            | [:stock]
  pilaf      | [:anchovy, :tub]      | [:stock, :tub]
}

table Label | concerns: List<Concern> {
  plain     | []
  fishy     | [:fish]
  soy       | [:soy]
  meaty     | [:meat]
  blank     | [:unknown]
}

type Step =
  | swap(Course)
  | swap_back(Course)
  | cook_again(Course)
  | add_batch(Course)
  | set_pulled(Course, Bool)
  | change_card(Course)
  | retitle(Course)
  | confirm(Course)
  | discard_card(Course)
  | relabel(Food, Label)
  | correct_all
  | print
  | post
  | load_morning(Sheet)
  | download_and_load(Sheet)
  | reopen

fn change_for(day: Day, step: Step) -> Change {
  reviews = day.check().reviews
  match step {
    :swap(dish) => :serve(reviews[Int(dish)].dish, Tag { number: "{dish.name} 0" })
    :swap_back(dish) => :serve(reviews[Int(dish)].dish, none)
    :cook_again(dish) => {
      batch = day.records.batch("{dish.name} 1") else panic("it stays on record")
      picks = Map.of([0], slot => (slot, 1))
      :cook_again(reviews[Int(dish)].dish, cooked_again(day.records, Pan { batch }, picks))
    }
    :add_batch(dish) => {
      row = "{dish.name} 2,{dish.name},Hot,soup 0; tub"
      :add_batches(sheets.read("{text_of(:batches)}\n{row}").records.batches)
    }
    :set_pulled(dish, is_pulled) => :set_pulled(reviews[Int(dish)].dish.id, is_pulled)
    :change_card(dish) => :reword(reviews[Int(dish)], reviews[Int(dish)].card())
    :retitle(dish) => {
      review = reviews[Int(dish)]
      :reword(review, Card { ..review.card(), title: dish.name.upper_ascii() })
    }
    :confirm(dish) => :confirm_words(reviews[Int(dish)])
    :discard_card(dish) => :reword(reviews[Int(dish)], none)
    :relabel(food, label) => :relabel(food.name, label.concerns)
    :correct_all => :correct_undecided
    :print => :note_printed
    :post => :post_printed
    :load_morning(sheet) => :load_files([sheets.read(text_of(sheet))])
    :download_and_load(sheet) => :load_files([sheets.read(sheet.write(day.records))])
    :reopen => :start_over(json.decode<Day>(json.encode(day)))
  }
}

// A title in capitals is other words, and still pairs with its dish.
type Title = as_named | in_capitals

data Note { title: Title = :as_named, listed: List<Concern> = [], is_vegan: Bool = false }

data Place {
  foods: List<Food>,
  added: List<Food> = [],
  is_pulled: Bool = false,
  posted: Note? = none,
  draft: Note? = none,
  paper: Note? = none,
  confirmed: List<Title> = [],
}

// `labels` are in the order of the foods, and `places` in that of the dishes.
data Model { labels: List<Label>, places: List<Place> }

const at_first = Model {
  labels: [:plain, :fishy, :blank],
  places: [
    Place { foods: Course.soup.as_cooked, posted: Note { is_vegan: true } },
    Place { foods: Course.pilaf.as_cooked },
  ],
}

fn Model.contents(self, place: Place) -> List<Concern> {
  Concern.all.filter(it => place.foods.any(food => @labels[Int(food)].concerns.has(it)))
}

fn Model.made_true(self, note: Note, place: Place) -> Note {
  all = note.listed + @contents(place)
  Note {
    title: note.title,
    listed: Concern.all.filter(it => all.has(it) and it != :meat),
    is_vegan: note.is_vegan and all.all(it => it == :soy),
  }
}

fn Model.title_to_confirm(self, place: Place) -> Title? {
  title = place.draft?.title else (place.posted else Note {}).title
  is_asked = @contents(place).has(:unknown) and not place.is_pulled
  if is_asked and not place.confirmed.has(title) { title } else { none }
}

fn Model.new_note(self, place: Place) -> Note? {
  if @title_to_confirm(place) is not none { return none }
  note = @made_true(try place.draft, place)
  if place.is_pulled or note == place.posted { none } else { note }
}

fn Model.status(self, place: Place) -> Status {
  if place.is_pulled { return :pulled }
  if @new_note(place) is some(note) {
    return if note == place.paper { :printed } else { :to_print }
  }

  posted = place.posted else return :no_card
  if @made_true(posted, place) != posted { return :wrong }
  if @title_to_confirm(place) is none { :right } else { :unconfirmed_words }
}

fn Model.place_after(self, dish: Course, step: Step) -> Place {
  place = @places[Int(dish)]
  drafted = Place { ..place, draft: place.posted else Note {} }
  match step {
    :swap(it) if it == dish => Place { ..place, foods: [:stock] }
    :swap_back(it) if it == dish => Place { ..place, foods: dish.as_cooked + place.added }
    :cook_again(it) if it == dish => Place { ..place, foods: dish.cooked_again }
    :add_batch(it) if it == dish and place.added.is_empty() => Place {
      ..place,
      foods: place.foods + [:stock, :tub],
      added: [:stock, :tub],
    }
    :set_pulled(it, is_pulled) if it == dish => Place { ..place, is_pulled }
    :change_card(it) if it == dish => drafted
    :retitle(it) if it == dish => Place {
      ..place,
      draft: Note { ..(place.posted else Note {}), title: :in_capitals },
    }
    :confirm(it) if it == dish and @title_to_confirm(place) is some(title) => Place {
      ..if place.draft is none and @status(place) is :wrong | :no_card { drafted } else { place },
      confirmed: place.confirmed + [title],
    }
    :discard_card(it) if it == dish => Place { ..place, draft: none }
    :correct_all if @status(place) is :wrong | :no_card and @title_to_confirm(place) is none =>
      drafted
    :print if @status(place) == :to_print => Place { ..place, paper: @new_note(place) }
    :post if @status(place) == :printed => Place {
      ..place,
      posted: place.paper,
      draft: none,
      paper: none,
    }
    :load_morning(:batches) => Place { foods: dish.as_cooked, posted: place.posted }
    :download_and_load(:batches) => Place {
      foods: dish.as_cooked + place.added,
      added: place.added,
      posted: place.posted,
    }
    :load_morning(:cards) => Place {
      ..place,
      posted: at_first.places[Int(dish)].posted,
      draft: none,
      paper: none,
    }
    :download_and_load(:cards) => Place { ..place, draft: none, paper: none }
    else => place
  }
}

fn Model.after(self, step: Step) -> Model {
  var labels = copy @labels
  if step is :relabel(food, label) { labels[Int(food)] = label }
  if step == :load_morning(:ingredients) { labels = at_first.labels }
  Model { labels, places: Course.all.map(dish => @place_after(dish, step)) }
}

fn note_of(card: Card) -> Note {
  title: Title = if card.title == card.title.upper_ascii() { :in_capitals } else { :as_named }
  Note { title, listed: card.listed, is_vegan: card.promises == [:vegan] }
}

fn compare(steps: [Step]) {
  var day = morning(), model = at_first
  for step in steps {
    change_for(day, step).apply(edit day)
    model = model.after(step)

    check = day.check()
    expect check.reviews.size == 2 and check.strays.is_empty()
    for at, review in check.reviews {
      place = model.places[at]
      expect review.findings.map(finding => finding.concern) == model.contents(place)
      expect review.posted.map(posted => note_of(posted.card)) == place.posted
      expect review.replacement.map(card => note_of(card)) == model.new_note(place)
      expect review.status() == model.status(place)
    }
  }
}

type Steps = List<Step> where it.size <= 24
type FewSteps = List<Step> where it.size <= 5

test "a day's work agrees with a plain model, in any order" (steps: Steps) { compare(steps) }

// Steps that are drawn freely seldom get a card as far as the line.
test "whatever happens between printing and posting agrees with a plain model" (
  before: FewSteps,
  between: FewSteps,
  later: FewSteps,
) {
  compare(
    before + [:correct_all, :confirm(:pilaf), :print] + between + [:post] + later + [:print, :post]
  )
}

test "a batch that's cooked again doesn't pass for one that a row already names" {
  used = each("soup 1/2", "stock instead of SOUP 1/2")
  var day = morning()
  day.load(sheets.read(text_of(:batches).replace("soup 1; tub", "soup 0; {used}")))
  change_for(day, :cook_again(:soup)).apply(edit day)
  expect day.check().reviews[1].findings.map(finding => finding.concern) == [:unknown]
}
