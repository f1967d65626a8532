import test_tabs { BrowserTab, css, open_tab }
import ../driving {
  close_service, load, load_batches, open_dish, open_screen, put_on_line, remark, warnings,
}
import ../thursday { thursday }

with test_tabs

test "yesterday's batch makes the posted card right, and can be swapped back" {
  tab = open_tab("/")
  open_dish(tab, "Minestrone")
  tab.click("Swap the batch")
  expect tab.texts(css(".made p")) == ["B-093, made Wed 3:20 pm", "The posted card would be right."]
  tab.click("Serve B-093")
  expect remark(tab, "Minestrone") == "Card is right" and warnings(tab) == []
  expect tab.is_visible("Serving B-093 in place of B-114.")
  expect tab.texts(css(".ticket li")) == ["Wheat Macaroni", "Celery Meadow stock"]

  tab.click("Swap the batch")
  expect tab.texts(css(".made .outcome")) == [
    "The posted card would be wrong about fish. "
      + "Harbor stock instead of Meadow stock Vegetable broth B-101 Minestrone B-114",
  ]
  tab.click("Serve B-114")
  expect remark(tab, "Minestrone") == "Has fish" and not tab.is_visible("Swap back")
}

test "a dish is cooked again with yesterday's gravy" {
  tab = open_tab("/")
  tab.click("Swap the batch")
  expect tab.is_visible("The kitchen has no other batch on record.")
  expect tab.is_disabled("Record and serve B-107/2")
  tab.type("Mushroom gravy", "B-092, made Wed 3:00 pm")
  expect tab.texts(css(".fresh .outcome")) == ["The posted card would be right."]
  tab.click("Record and serve B-107/2")
  expect remark(tab, "Lentil shepherd's pie") == "Card is right"
  tab.click("Swap back")
  expect remark(tab, "Lentil shepherd's pie") == "Has fish"
}

test "cooking a dish again doesn't clear what was made from its old batch" {
  tab = open_tab("/")
  open_dish(tab, "Rice pilaf")
  tab.click("Swap the batch")
  tab.type("Vegetable broth", "B-091, made Wed 2:10 pm")
  tab.click("Record and serve B-106/2")
  expect remark(tab, "Rice pilaf") == "Card is right"
  expect remark(tab, "Stuffed peppers") == "Has fish"
}

test "a new batch can go without a leftover, or back to its recipe" {
  tab = open_tab("/")
  open_dish(tab, "Spinach frittata")
  tab.click("Swap the batch")
  tab.type("Pesto pasta", "Leave it out")
  tab.click("Record and serve B-110/2")
  expect tab.texts(css(".ticket li b")) == ["Milk", "Egg"]

  open_dish(tab, "Chana masala")
  tab.click("Swap the batch")
  tab.type("Unlabeled spice mix", "Garam masala, as the recipe says")
  tab.click("Record and serve B-111/2")
  expect remark(tab, "Chana masala") == "Card is right"
}

// Mash that was made with oil, and without the butter and the eggs that its recipe has.
fn open_mash() -> BrowserTab {
  tab = open_tab("/")
  load(tab, [
    ("a.csv", "Ingredient,Contains\nPotatoes,none\nOil,none\nButter,milk\nEggs,egg"),
    ("b.csv", "Recipe,Ingredients\nMash,Potatoes; Butter; Eggs"),
    ("c.csv", "Batch,Recipe,Station,Used,Left out\nM,Mash,Hot,Oil instead of Butter,Butter; Eggs"),
    ("d.csv", "Card,Station,Contains,Claims\nMash,Hot,none,Vegan"),
  ])
  open_screen(tab, "The line")
  tab.click("Swap the batch")
  tab
}

test "a dish that's cooked again with butter has milk, though the old row left the butter out" {
  tab = open_mash()
  tab.type("Oil", "Butter, as the recipe says")
  tab.click("Record and serve M/2")
  expect remark(tab, "Mash") == "Has milk"
}

test "cooking again shows what would still be left out, and can put it back" {
  tab = open_mash()
  expect tab.texts(css(".fresh select")).size == 3
  tab.type("Eggs", "Eggs, as the recipe says")
  tab.click("Record and serve M/2")
  expect remark(tab, "Mash") == "Has egg"
}

test "a leftover is offered for a swap, apart from a batch that shares its number" {
  tab = thursday.open()
  close_service(tab, "Thursday lunch", ["B2", "B5"])
  load_batches(tab, "B4,Broth,,Peanut oil\nB5,Pilaf,Hot,B4")
  expect remark(tab, "Pilaf") == "Has peanuts"
  tab.click("Swap the batch")
  expect tab.texts(css(".made p")) == ["B5 of Thursday lunch", "The posted card would be right."]
  tab.click("Serve B5 of Thursday lunch")
  expect remark(tab, "Pilaf") == "Card is right"
  expect tab.texts(css(".ticket .batch")) == ["B5 of Thursday lunch"]

  tab.click("Swap the batch")
  tab.click("Serve B5")
  expect remark(tab, "Pilaf") == "Has peanuts" and not tab.is_visible("Swap back")
}

test "a dish is cooked again with a leftover, or without one" {
  tab = thursday.open()
  close_service(tab, "Thursday lunch", ["B2"])
  load_batches(tab, "F1,Broth\nF2,Gravy,,F1\nF3,Pie,Hot,F2")
  tab.click("Swap the batch")
  tab.type("Gravy", "B2 of Thursday lunch")
  tab.click("Record and serve F3/2")
  expect remark(tab, "Pie") == "Has fish"

  tab.click("Swap the batch")
  tab.type("Gravy", "F2")
  tab.click("Record and serve F3/2/2")
  expect remark(tab, "Pie") == "Card is right"
}

test "a leftover on the line is cooked again, though its row's numbers now mean other things" {
  tab = thursday.open()
  close_service(tab, "Thursday lunch", ["B3"])
  load_batches(tab, "B1,Gravy,,B2\nB2,Broth")
  put_on_line(tab, "B3 of Thursday lunch", "Hot")
  tab.click("Swap the batch")
  expect tab.texts(css(".fresh option")) == ["Gravy", "B1"]
  tab.type("Gravy", "B1")
  tab.click("Record and serve B3/2")
  expect remark(tab, "Pie") == "Card is right"
  expect tab.is_visible("Serving B3/2 in place of B3 of Thursday lunch.")
}

// The dal was swapped to B2, and B3 was added after that. The page kept a swap in four fields then.
const saved_as_version_1 = `
  {"records":{
  "ingredients":[{"name":"Dal"},{"name":"Ghee","concerns":["milk"]},{"name":"Ham","concerns":["pork"]}],
  "batches":[{"number":"B1","recipe":"Dal","station":"Hot","used":[{"name":"Ham"}]},
    {"number":"B2","recipe":"Dal"},
    {"number":"B3","recipe":"Dal","station":"Hot","used":[{"name":"Ghee"}]}],
  "cards":[{"id":0,"station":"Hot","card":{"title":"Lentils"}}]},
  "decisions":{"hot\ndal":{"pin":{"card":0},"serving":"B2","added":[{"number":"B3"}],"station":"Hot",
    "wording":{"title":"Lentils"},"printed":{"title":"Lentils","listed":["milk"]}}}}
  `

test "a swap that an earlier page saved in this browser still holds, and is saved again" {
  tab = open_tab("/")
  tab.store(:local, "day", saved_as_version_1)
  for _ in 0..2 {
    tab.reload()
    expect tab.is_visible("Serving B2 and B3 in place of B1.")
    expect remark(tab, "Dal") == "Card to post"
    tab.click("Pull the dish")
    tab.click("Put it back")
  }

  expect tab.stored(:local, "day") is some(text) and not text.contains("serving")
}
