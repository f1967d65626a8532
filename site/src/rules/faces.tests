test "the words that the page adds to a card rule nothing out, apart from the all-clear" {
  expect is_food(unknown_line) and Concern.all.all(concern => is_food(concern.label))
  expect Lead.all.filter(lead => not is_food(lead.text)) == [:all_clear]
}

test footer_of {
  "Hot", "B1, B2", [:unknown]             => "Hot · B1, B2"
  "No Allergens Bar", "B1", [:unknown]    => "B1"
  "Hot", "B1, GF 12", [:unknown]          => "Hot"
  "Vegan", "V/2", [:unknown]              => ""
  "Nut-Free Bar", "B1", [:milk, :peanuts] => "B1"
  "Nut-Free Bar", "B1", [:milk]           => "Nut-Free Bar · B1"
}
