// What the page shows for sheets that are written the way a kitchen writes them.
import test_tabs { BrowserTab, css, open_tab }
import ./driving { change_card, confirm_words, load, open_screen, remark, warnings }
import ./pilaf { Pilaf }
import ./rules/cards { Card }

with test_tabs

const unknown_line = "Some contents are unknown. May contain any allergen."
const two_swaps = "House stock instead of Plain stock, Peanut oil instead of Olive oil"

fn new_card(tab: BrowserTab) -> Text {
  change_card(tab, "Pilaf")
  tab.texts(css(".new .face")).join("")
}

test "two substitutions with a comma between them make the contents unknown" {
  tab = Pilaf { used: two_swaps, claims: "Nut-free" }.open()
  expect remark(tab, "Pilaf") == "Has unknown contents"
  expect tab.texts(css(".chain b")) == ["Plain stock, Peanut oil instead of Olive oil", "Pilaf"]
  expect tab.count(css(".finding button.small")) == 0  // They can't be given a label.
  expect new_card(tab) == "Pilaf {unknown_line}"
}

test "cooking again doesn't pass off unread words as the recipe's" {
  tab = Pilaf { used: two_swaps }.open()
  tab.click("Swap the batch")
  tab.type("House stock", "As the recipe says")
  expect tab.texts(css(".fresh .outcome")) == ["The posted card would be right."]
}

test "two substitutions with a semicolon between them are both followed" {
  tab = Pilaf { used: two_swaps.replace(",", ";"), claims: "Nut-free" }.open()
  expect warnings(tab) == [
    "It has peanuts, which the card doesn't list The card can't claim “Nut-free”. "
      + "Peanut oil instead of Olive oil Pilaf B1",
  ]
}

test "a name may have a comma" {
  tab = Pilaf { used: "Tomatoes, canned instead of Plain stock" }.open()
  expect remark(tab, "Pilaf") == "Card is right"
}

test "“No major allergens” isn't repeated for a dish with unknown contents" {
  tab = Pilaf { used: "Spice tub", contains: "No major allergens" }.open()
  expect new_card(tab) == "Pilaf {unknown_line}"
}

test "a card that admits to unknown contents is still wrong if it has a denial" {
  tab = Pilaf { used: "Spice tub", contains: "unknown; No major allergens" }.open()
  expect warnings(tab) == [
    "Some of its contents are unknown The card has to say so, and can't claim “No major allergens”. "
      + "Spice tub added Pilaf B1 Enter the label of Spice tub",
  ]
  expect tab.texts(css(".posted del")) == ["No major allergens"]
  expect new_card(tab) == "Pilaf {unknown_line}"
}

test "a new card repeats kiwi, and not a denial" {
  tab = Pilaf { used: "Butter", contains: "kiwi; No allergens" }.open()
  expect new_card(tab) == "Pilaf Contains Milk kiwi"
}

test "an allergen that a denial names is a claim to be free of it" {
  tab = Pilaf { used: "Peanut oil", contains: "peanuts; does not contain nuts" }.open()
  expect warnings(tab)
    == ["It has peanuts The card can't claim “Nut-free”. Peanut oil added Pilaf B1"]
  expect new_card(tab) == "Pilaf Contains Peanuts"
}

test "no denial is printed in the title or the station of a dish with unknown contents" {
  title = "Pilaf (no allergens)"
  tab = Pilaf { used: "Spice tub", contains: "unknown", title, station: "Nut-Free Bar" }.open()
  tab.click("Pick a posted card")
  tab.click("{title} (Nut-Free Bar)")
  expect remark(tab, "Pilaf") == "Has unknown contents"
  expect new_card(tab) == "Pilaf {unknown_line}"
  confirm_words(tab)
  tab.set_printing(true)
  expect tab.texts(css(".cutout")) == ["Pilaf {unknown_line} B1"]
}

const beef = "Beef stock instead of Plain stock"

test "“V/GF” is two claims, and beef stock breaks one" {
  tab = Pilaf { used: beef, claims: "V/GF" }.open()
  expect warnings(tab) == ["It has meat The card can't claim “Vegetarian”. {beef} Pilaf B1"]
  expect new_card(tab) == "Pilaf Gluten-free Contains no major allergens"
}

test "beef stock breaks a vegan claim, however that's written" {
  tab = Pilaf { used: beef, claims: each("Vegan*", "Vegan (VG)", "100% vegan", "VE") }.open()
  expect warnings(tab) == ["It has meat The card can't claim “Vegan”. {beef} Pilaf B1"]
  expect new_card(tab) == "Pilaf Contains no major allergens"
}

test "the list says when a right card has a claim that wasn't checked" {
  tab = Pilaf { claims: "Halal | Vegan" }.open()
  expect tab.texts(css(".verdict")) == ["Card is right"]
  expect tab.texts(css(".unchecked")) == ["Not checked: “Halal”."]
  expect remark(tab, "Pilaf") == "Card is right, but something wasn't checked"
}

test "the list just says that a card is right if its every claim was checked" {
  expect remark(Pilaf { claims: "Vegan" }.open(), "Pilaf") == "Card is right"
}

test "a card that lists “Wheat/Gluten” is right about flour" {
  tab = Pilaf { used: "Flour", contains: "Wheat/Gluten" }.open()
  expect remark(tab, "Pilaf") == "Card is right"
  open_screen(tab, "Print")
  expect tab.texts(css("h1")) == ["No new cards to print"]
}

test "flour breaks “Made without gluten”, and the new card lists wheat once" {
  tab = Pilaf { used: "Flour", contains: "Wheat/Gluten", claims: "Made without gluten" }.open()
  expect warnings(tab) == ["It has wheat The card can't claim “Gluten-free”. Flour added Pilaf B1"]
  expect new_card(tab) == "Pilaf Contains Wheat Gluten"
}

test "a label that says “Fish (anchovy)” puts fish on the card" {
  tab = Pilaf { used: "Worcestershire" }.open()
  expect warnings(tab) == ["It has fish, which the card doesn't list Worcestershire added Pilaf B1"]
  expect new_card(tab) == "Pilaf Contains Fish"
}

test "a strange word in a label's brackets still makes the contents unknown" {
  tab = Pilaf { used: "Praline" }.open()
  expect remark(tab, "Pilaf") == "Has tree nuts and unknown contents"
  expect new_card(tab) == "Pilaf Contains Tree nuts {unknown_line}"
}

test "“Non vegetarian” doesn't put “Vegetarian” on a new card" {
  expect new_card(Pilaf { used: "Butter", claims: "Non vegetarian" }.open())
    == "Pilaf Contains Milk"
}

test "an unclear claim is shown as it was written, and counts against the card" {
  tab = Pilaf { used: beef, claims: "Vegan on request; GF if you ask" }.open()
  expect warnings(tab) == ["It has meat The card can't claim “Vegan on request”. {beef} Pilaf B1"]
  expect tab.texts(css(".posted del")) == ["Vegan on request"]
  expect new_card(tab) == "Pilaf May be unsuitable for some diners. Please ask staff."
}

test "“Not suitable for nut allergies” doesn't put “Nut-free” on a card" {
  tab = Pilaf { used: "Flour; Butter", contains: "wheat; Not suitable for nut allergies" }.open()
  expect tab.texts(css(".posted .face"))
    == ["Pilaf Contains Wheat Not suitable for nut allergies + Milk"]
  expect new_card(tab) == "Pilaf Contains Milk Peanuts Tree nuts Wheat"
}

test "an unclear claim under Contains is struck out where it was written" {
  tab = Pilaf { used: "Flour", contains: "wheat; gluten-free oats" }.open()
  expect tab.texts(css(".posted .allergens del")) == ["gluten-free oats"]
}

test "a station isn't printed if the dish breaks the claim in its name" {
  tab = Pilaf { used: "Peanut oil", station: "Nut-Free Bar" }.open()
  change_card(tab, "Pilaf")
  tab.set_printing(true)
  expect tab.texts(css(".cutout")) == ["Pilaf Contains Peanuts B1"]
}

test "a replacement that's noted under Left out isn't lost" {
  tab = Pilaf { left_out: "Olive oil (used Peanut oil)", claims: "Nut-free" }.open()
  expect remark(tab, "Pilaf") == "Has unknown contents"
  expect tab.texts(css(".chain b")) == ["Olive oil (used Peanut oil)", "Pilaf"]
}

test "a batch can't vouch for yesterday's batch with the same number" {
  tab = Pilaf { used: "B1 instead of Plain stock", claims: "Nut-free" }.open()
  expect remark(tab, "Pilaf") == "Has unknown contents"
  expect tab.texts(css(".chain b")) == ["B1", "Pilaf"]
}

test "“(V,GF)” in a title isn't printed for a dish with unknown contents" {
  review = Pilaf { used: "Spice tub", contains: "unknown", title: "Pilaf (V,GF)" }.review()
  expect review.status() == :wrong
  expect review.card().corrected(review.findings).title == "Pilaf"
}

test "a title's “does not contain nuts” isn't printed for a dish with peanuts" {
  review = Pilaf { used: "Peanut oil", title: "Pilaf (does not contain nuts)" }.review()
  expect review.card().corrected(review.findings).title == "Pilaf"
}

test "the last thing in “No pork or beef” is checked too" {
  expect Pilaf { used: beef, claims: "No pork or beef" }.review().status() == :wrong
}

test "a dish with unknown contents isn't called eggless, or said to contain nothing" {
  review = Pilaf { used: "Spice tub", title: "Eggless Pilaf", contains: "Nothing" }.review()
  expect review.card().corrected(review.findings) == Card { title: "Pilaf", listed: [:unknown] }
}

test "“Free from egg, milk” isn't right about milk" {
  tab = Pilaf { used: "Butter", contains: "Free from egg, milk" }.open()
  expect remark(tab, "Pilaf") == "Has milk"
  expect tab.texts(css(".posted del")) == ["Free from egg, milk"]
  expect new_card(tab) == "Pilaf Egg-free Contains Milk"
}

test "“Not gluten/dairy free” doesn't put “Dairy-free” on a new card" {
  tab = Pilaf { used: "Flour", claims: "Not gluten/dairy free" }.open()
  expect new_card(tab) == "Pilaf Contains Milk Wheat Gluten"
}

test "a card that warned of nuts isn't replaced by one that gives the all-clear" {
  tab = Pilaf { used: beef, claims: "Vegan; May contain nuts" }.open()
  expect new_card(tab) == "Pilaf Contains Peanuts Tree nuts"
}

test "a dish that's cooked in beer isn't gluten-free" {
  tab = Pilaf { used: "Stout", claims: "GF" }.open()
  expect remark(tab, "Pilaf") == "Has gluten"
  expect new_card(tab) == "Pilaf Contains Gluten"
}

const with_sugar = "Dairy, Sugar and Gluten Free"

test "sugar doesn't keep the dairy before it from being a claim" {
  tab = Pilaf {
    recipe: "Rice; Butter",
    title: "{with_sugar} Pilaf",
    contains: "milk",
  }.open_paired()

  expect warnings(tab) == ["It has milk The card can't claim “Dairy-free”. Butter Pilaf B1"]
  expect new_card(tab) == "Pilaf Gluten-free Contains Milk"
}

test "sugar doesn't keep the dairy before it from being a claim in a station's name" {
  tab = Pilaf { recipe: "Rice; Butter", contains: "milk", station: with_sugar }.open()
  expect remark(tab, "Pilaf") == "Wrong station for milk"
}

test "onions don't keep the pork after them from being a claim" {
  tab = Pilaf { recipe: "Rice; Bacon", title: "Pilaf (no nuts, onions or pork)" }.open_paired()
  expect warnings(tab) == ["It has pork The card can't claim “Pork-free”. Bacon Pilaf B1"]
  expect new_card(tab) == "Pilaf Nut-free Contains no major allergens"
}

test "a dish's name isn't part of the list that follows it" {
  pilaf = Pilaf {
    recipe: "Rice; Peanut oil",
    title: "Peanut Noodles, Gluten Free",
    contains: "peanuts",
  }

  expect remark(pilaf.open_paired(), "Pilaf") == "Card is right"
}

test "a claim that goes takes its hyphenated word or its bracket with it" {
  title = each(
    "Vegan-friendly Pilaf",
    "Pilaf (vegan option available)",
    "Pilaf (vegan without the butter)",
  )
  tab = Pilaf { recipe: "Rice; Butter", title, contains: "milk" }.open_paired()
  expect new_card(tab) == "Pilaf Contains Milk"
}

test "a bracket that goes with its claim leaves the allergen that it warned of" {
  tab = Pilaf { recipe: "Rice; Flour", title: "Pilaf (GF, may contain peanuts)" }.open()
  expect remark(tab, "Pilaf") == "Has wheat"
  expect new_card(tab) == "Pilaf Contains Peanuts Wheat"
}
