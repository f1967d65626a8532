import ../pilaf { dish_with }

fn warned_of(card: Card, found: [Concern]) -> List<Concern> {
  card.warnings(dish_with(found)).map(warning => warning.concern)
}

test "an allergen has to be listed, and meat only matters to a claim" {
  expect warned_of(Card { title: "Stew", listed: [:milk] }, [:milk, :soy, :meat]) == [:soy]
  expect warned_of(Card { title: "Stew", promises: [:vegetarian] }, [:meat]) == [:meat]
}

test "listing an allergen doesn't excuse a claim that it breaks" {
  expect warned_of(Card { title: "Vegan Stew", listed: [:fish] }, [:fish]) == [:fish]
}

test "a card has to admit to unknown contents, and then claim nothing" {
  expect warned_of(Card { title: "Dal" }, [:unknown]) == [:unknown]
  expect warned_of(Card { title: "Dal", listed: [:unknown] }, [:unknown]) == []
  admits = Card { title: "Dal", listed: [:unknown], promises: [:other("Corn-free")] }
  expect warned_of(admits, [:unknown]) == [:unknown]
}

test "a correction adds what's missing, and drops just the claims that are false" {
  posted = Card {
    title: "Vegan Gluten-Free Chili",
    listed: [:sesame],
    also_listed: ["kiwi"],
    promises: [:nut_free, :vegetarian, :other("Halal")],
  }

  expect posted.corrected(dish_with([:fish, :honey])) == Card {
    title: "Chili",
    listed: [:fish, :sesame],
    also_listed: ["kiwi"],
    promises: [:nut_free, :free_of(:gluten)],
  }

  expect posted.corrected(dish_with([:unknown])).all_promises() == []
}

test "a title only loses a denial if the dish has unknown contents" {
  posted = Card { title: "Chili, no beans" }
  expect warned_of(posted, [:meat]) == [] and posted.corrected(dish_with([:meat])) == posted
}

test "a card that's right is left as it is" {
  posted = Card { title: "Vegan Chili", listed: [:soy, :wheat], promises: [:nut_free] }
  expect posted.corrected(dish_with([:wheat, :soy])).says_the_same(posted)
}

test "a listed allergen is only needless if the whole dish is known" {
  posted = Card { title: "Slaw", listed: [:gluten, :sesame] }
  expect posted.needless(dish_with([:wheat])) == [:sesame]
  expect posted.needless(dish_with([:unknown])) == []
}

test "a new card doesn't claim to be free of something that it lists" {
  posted = Card { title: "Nut-Free Bun", listed: [:peanuts], promises: [:vegan] }
  expect posted.corrected([]) == Card { title: "Bun", listed: [:peanuts], promises: [:vegan] }
  expect Card { ..posted, listed: [:unknown] }.corrected([]).all_promises() == []
}

test "two cards differ if any one thing on them does" {
  card = Card { title: "Tart", listed: [:egg], also_listed: ["kiwi"], promises: [:vegetarian] }
  for other in [
    Card { ..card, title: "Flan" },
    Card { ..card, listed: [:egg, :milk] },
    Card { ..card, also_listed: [] },
    Card { ..card, promises: [] },
  ] {
    expect not card.says_the_same(other) and not other.says_the_same(card)
  }
}

test "a blank card is warned of every allergen" {
  expect warned_of(Card { title: "Everything" }, Concern.all).map(it => it.name).join(" ")
    == "milk egg fish shellfish peanuts tree_nuts wheat gluten soy sesame mustard celery sulfites "
      + "lupin unknown"
}

test "a claim that a title hedges isn't printed by itself" {
  title =
    each("Vegan Pie (not nut-free)", "Vegan Pie, GF on request", "VG Pie, not soy or nut free")
  expect Card { title }.corrected(dish_with([:milk])).all_promises() == []
}

test "a title that says it isn't vegetarian is right about meat" {
  posted = Card { title: "Non Vegetarian Curry" }
  expect warned_of(posted, [:meat]) == [] and posted.corrected(dish_with([:meat])) == posted
}

test "a claim that was saved under Contains isn't let pass for unknown contents" {
  saved = Card { title: "Dal", listed: [:unknown], also_listed: ["VE"] }
  expect warned_of(saved, [:unknown]) == [:unknown]
  expect saved.corrected(dish_with([:unknown])) == Card { title: "Dal", listed: [:unknown] }
}
