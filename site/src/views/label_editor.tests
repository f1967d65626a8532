import test_tabs { css, open_tab }
import ../driving { change_card, load, open_dish, open_screen, remark }

with test_tabs

const all_read = "I've read the whole label, and that's everything"

test "contents stay unknown until the whole label has been read" {
  tab = open_tab("/")
  open_dish(tab, "Chana masala")
  tab.click("Enter the label of Unlabeled spice mix")
  tab.click("Mustard")
  tab.click("Save the label")
  expect remark(tab, "Chana masala") == "Has mustard and unknown contents"

  tab.click("Enter the label of Unlabeled spice mix")
  tab.click(all_read)
  tab.click("Save the label")
  expect remark(tab, "Chana masala") == "Has mustard"
}

test "a new label reaches every dish, and a card that's waiting to be printed" {
  tab = open_tab("/")
  change_card(tab, "Lentil shepherd's pie")
  open_screen(tab, "Trace")
  tab.click("Edit its label")
  tab.click("Fish")
  tab.click("Wheat")
  tab.click("Save the label")
  expect tab.texts(css(".node span"))
    == ["Card to print", "Has wheat", "Has wheat", "Has wheat", "Card is right"]
  open_screen(tab, "Print")
  expect tab.texts(css(".cards .face")) == ["Lentil Shepherd's Pie Vegan Contains Wheat Soy Celery"]
}

test "an ingredient that's on no sheet is added, and what can't be judged is said" {
  tab = open_tab("/")
  load(tab, [
    ("a.csv", "Card,Station,Contains,Claims\nJam,Bar,kiwi,Halal"),
    ("b.csv", "Batch,Recipe,Station,Used,Left out\n1,Jam,Bar"),
    ("c.csv", "Recipe,Ingredients\nJam,Kiwis"),
  ])
  open_screen(tab, "The line")
  tab.click("Change the card")
  expect tab.texts(css(".preview .face"))
    == ["Jam Contains kiwi Some contents are unknown. May contain any allergen."]
  tab.click("Cancel")

  tab.click("Enter the label of Kiwis")
  tab.click(all_read)
  tab.click("Save the label")
  expect remark(tab, "Jam") == "Card is right, but something wasn't checked"
  expect tab.texts(css(".unchecked")) == ["Not checked: “Halal” and “kiwi”."]
}
