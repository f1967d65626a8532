import unicode

test "the claims in a title are found, and can be taken out" {
  expect promises_in("Vegan Chili") == [:vegan]
  expect promises_in("Gluten Free Brownie (V)") == [:free_of(:gluten), :vegetarian]
  expect promises_in("Chili (VG/GF)") == [:vegan, :free_of(:gluten)]
  expect promises_in("Sugar-free Jelly") == [:other("sugar-free")]
  expect promises_in("Roast Free Range Chicken") == []
  expect promises_in("Roast Free-Range Chicken") == []
  expect without_promises("Gluten Free Brownie (V)") == "Brownie"
  expect without_promises("Warm Nut-Free Granola") == "Warm Granola"
  expect without_promises("Vegan") == "Today's dish"
  expect without_promises("Mac & Cheese") == "Mac & Cheese"
}

test "allergens that share one word are each a claim" {
  expect split("Egg, Gluten & Dairy Free Brownie")
    == ("Brownie", [:free_of(:milk), :free_of(:gluten), :free_of(:egg)])
  expect split("Gluten- and Dairy-Free Bun") == ("Bun", [:free_of(:milk), :free_of(:gluten)])
  expect split("Granola (no nuts or sesame)") == ("Granola", [:nut_free, :free_of(:sesame)])
  expect promises_in("No nuts, eggs, free of soy") == [:nut_free, :free_of(:egg), :free_of(:soy)]
  expect split("Cake Free of Onions or Nuts").1 == [:nut_free]
  expect split("Cake Free from Tree Nuts") == ("Cake", [:free_of(:tree_nuts)])
  expect split("Gluten\u{2011}Free Bun") == ("Bun", [:free_of(:gluten)])
}

test "food that's only next to a claim stays in the title" {
  expect split("Peanut Gluten-Free Cookies") == ("Peanut Cookies", [:free_of(:gluten)])
  expect split("Chicken and Gluten-Free Dumplings").1 == [:free_of(:gluten)]
  expect split("Vegetarian, Egg Salad") == ("Egg Salad", [:vegetarian])
  expect split("No Bake Cookies") == ("No Bake Cookies", [])
}

test without_promises_or_denials {
  "Vegan Pilaf without onions"    => "Pilaf"
  "Pilaf (does not contain nuts)" => "Pilaf"
  "No-Allergen Pilaf"             => "Today's dish"
  "No-Bake Cookies, no sugar"     => "No-Bake Cookies,"
  "Free Range Chicken No. 5"      => "Free Range Chicken No. 5"
}

test "any words can be stripped of their claims" (picks: List<u8>) {
  words = [
    "no", "nuts", "free", "and", "Egg,", "dairy-free", "(V)", "of", "/", "Pie", "sugar,", "or",
    "with", "(", ")", "GF-and", "Pie-V",
  ]
  title = picks.map(pick => words[pick % 17]).join(" ")
  expect promises_in(without_promises(title)) == []
}

test "a very long title is read in one pass" {
  expect promises_in("vegan pie ".repeat(3000)).size == 3000
}

test "a claim is turned round only by the word just before it" {
  for title in ["Non Vegetarian Curry", "Pie (not vegan)", "It isn't nut-free", "NON- VEGAN Pie"] {
    expect promises_in(title) == []
  }

  for title in ["Not Your Usual Vegan Pie", "Non-GMO Vegan Pie", "Believe It or Not, Vegan Pie"] {
    expect promises_in(title) == [:vegan]
  }

  expect promises_in("Believe It or Not{each(" - ", "—", " & ", ": ")}Vegan Pie") == [:vegan]
  expect promises_in("Non Dairy Vegan Pie") == [:free_of(:milk), :vegan]
}

table Wording | words: List<Text>      | promise: Promise {
  short       | ["GF"]                 | :free_of(:gluten)
  single      | ["Vegan"]              | :vegan
  double      | ["Gluten", "free"]     | :free_of(:gluten)
  long        | ["no", "tree", "nuts"] | :free_of(:tree_nuts)
}

// The marks of ASCII, Latin-1 and general punctuation, and some that menus are decorated with. An
// apostrophe is part of a word such as "We've".
fn marks() -> List<Char> {
  var chars: List<Char> = ['−', '✓', '★', '🌱']
  for (from, to) in [(0x20, 0x7f), (0xa0, 0xc0), (0x2000, 0x2060)] {
    for code in from..to { chars.push(Char.of(code) else continue) }
  }

  chars.filter(c => {
    not unicode.is_word_char(c) and not unicode.is_default_ignorable(c) and c is not '\'' | '’'
  })
}

test "no mark hides a claim, whether it's round it or between its words" {
  (wording, mark) = (each(Wording.all), each(marks()))
  for title in [
    "Pie {mark}{wording.words.join(" ")}{mark}",
    "Pie{mark}{wording.words.join("-")}{mark}DF",
    "{wording.words.join("{mark}")} Pie",
  ] {
    expect promises_in(title).has(wording.promise)
    expect without_promises(title).char_list().filter(c => unicode.is_letter(c)) == ['P', 'i', 'e']
  }
}

table Listed | text: Str   | concern: Concern? {
  dairy      | "Dairy"     | :milk
  tree_nuts  | "tree nuts" | :tree_nuts
  pork       | "pork"      | :pork
  sugar      | "Sugar"     | none
  onions     | "onions"    | none
  paprika    | "paprika"   | none
}

table Joint | each: Str | last: Str {
  commas    | ", "      | ", "
  plain     | ", "      | " and "
  serial    | ", "      | ", or "
  ampersand | ", "      | " & "
  slashes   | "/"       | "/"
  words     | " or "    | " nor "
  suspended | "-, "     | "- and "
}

type Middle = List<Listed> where it.size <= 3

fn Joint.of(self, items: [Listed], last: Str) -> Text {
  "{items.map(it => Text(it.text)).join(@each)}{@last}{last}"
}

fn expect_claims(title: Str, items: [Listed]) {
  for concern in [Concern.milk, :tree_nuts, :pork, :egg] {
    expect misleads(title, concern) == (concern == :egg or items.any(it => it.concern == concern))
  }
}

test "a list that shares “free” claims each food in it, whatever single words are among them" (
  middle: Middle,
  joint: Joint,
) {
  items = [Listed.dairy] + middle
  list = "{joint.of(items, "Egg")} Free"
  for title in ["{list} Pilaf", "Pilaf, {list}", "Pilaf ({list})"] {
    expect_claims(title, items)
    expect without_promises(title) == "Pilaf"
  }
}

test "a list that shares “no” claims each food in it, whatever single words are among them" (
  first: Listed,
  middle: Middle,
  joint: Joint,
) {
  items = [first] + middle
  for opening in ["no", "no added", "without", "Free from", "does not contain any"] {
    list = "{opening} {joint.of(items, "eggs")}"
    for title in ["{list} Pilaf", "Pilaf {list}", "Pilaf ({list})"] {
      expect_claims(title, items)
      expect without_promises(title) == "Pilaf"
    }
  }
}

test "the words of a dish's name aren't taken for a list" {
  name = each(
    "Peanut Noodles",
    "Fish and Chips",
    "Fish & Chips",
    "Egg and Bacon",
    "Egg, Fried Rice",
    "Sesame-Crusted",
    "Pasta with Garlic",
    "Pilaf (with Egg), Spicy",
    "No-Bake, Peanut Bars",
    "Pho No. 5, Beef Noodles",
  )
  title = "{name}, Gluten Free"
  expect promises_in(title) == [:free_of(:gluten)] and without_promises(title) == name
}

table Aside | before: Str     | after: Str {
  bare      | ""              | ""
  option    | ""              | " option available"
  second    | "spicy, "       | ""
  nested    | "ask (please) " | " (sauce only)"
  marked    | "🌱 "           | " ✓"
}

test "nothing is left of a claim's bracket or hyphenated word, and the rest is as it was" {
  (wording, aside) = (each(Wording.all), each(Aside.all))
  (bracketed, hyphenated) =
    ("{aside.before}{wording.words.join(" ")}{aside.after}", wording.words.join("-"))
  for words in ["({bracketed})", "[{bracketed}]", "{hyphenated}-friendly", "All-{hyphenated}-ish"] {
    for title in [
      "{words} Stir-Fried Rice (hot)",
      "Stir-Fried {words} Rice (hot)",
      "Stir-Fried Rice {words} (hot)",
      "Stir-Fried Rice (hot) {words}",
    ] {
      expect without_promises(title) == "Stir-Fried Rice (hot)"
      expect without_promises_or_denials(title) == "Stir-Fried Rice (hot)"
    }
  }
}

test without_promises {
  "Sugar and Gluten Free Pilaf"     => "Pilaf"
  "Onion, Egg and Dairy Free Pilaf" => "Pilaf"
  "Rice and Gluten-Free Dumplings"  => "Rice and Dumplings"
  "No Nuts or Onions Pilaf"         => "Pilaf"
  "No Nuts, Onion Soup"             => "Onion Soup"
  "Pilaf with no nuts or paprika"   => "Pilaf"
  "Pilaf, no nuts, dairy free"      => "Pilaf"
  "Vegan and Gluten Free Pilaf"     => "Pilaf"
  "Vegan & Spicy Pilaf"             => "Spicy Pilaf"
  "Pilaf (vegan option"             => "Pilaf"
  "Pilaf-GF"                        => "Pilaf"
  "Vegan-friendly"                  => "Today's dish"
}
