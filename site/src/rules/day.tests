import ../sample/sample

fn lunch() -> Day { Day { records: sample.records(), is_sample: true } }

fn verdicts(day: Day) -> List<Text> {
  day.check().reviews.map(review => {
    warnings = review.warnings.map(warning => " {warning.concern.name}")
    "{review.dish.name}: {review.status().name}{warnings.join("")}"
  })
}

test "the sample lunch has the faults that were planted in it" {
  expect verdicts(lunch()) == [
    "Rice pilaf: wrong fish",
    "Lentil shepherd's pie: wrong fish",
    "Stuffed peppers: wrong fish",
    "Butternut risotto: wrong fish",
    "Spinach frittata: wrong tree_nuts wheat",
    "Chana masala: wrong unknown",
    "Lemon roast chicken: right",
    "Mac and cheese: unconfirmed",
    "Minestrone: wrong fish",
    "Crunchy slaw: right",
    "Garden salad: right",
    "Apple crumble: no_card milk gluten",
    "Brownies: right",
    "Fresh fruit: right",
  ]
  expect lunch().check().strays.map(posted => posted.card.title) == ["Clam Chowder"]
}
