import test_tabs { css, open_tab }
import ../driving { open_dish, remark }
import ../pilaf { Pilaf }

with test_tabs

test "changing a card starts from the corrected one, which can't be made false" {
  tab = open_tab("/")
  tab.click("Change the card")
  expect tab.is_checked("Fish") and tab.is_disabled("Fish")
  expect tab.is_disabled("Vegan") and not tab.is_checked("Vegan")
  tab.click("Dairy-free")
  tab.click("Sesame")
  tab.type("Title", " Vegetarian Cottage Pie")
  expect tab.texts(css(".preview .title")) == ["Cottage Pie"]
  tab.click("Use this card")
  expect tab.texts(css(".new .face"))
    == ["Cottage Pie Gluten-free Dairy-free Contains Fish Soy Sesame Celery"]
  expect remark(tab, "Lentil shepherd's pie") == "Card to print"
}

test "a dish with unknown contents is never labeled free of anything" {
  tab = open_tab("/")
  open_dish(tab, "Chana masala")
  tab.click("Change the card")
  for label in ["Vegan", "Vegetarian", "Gluten-free", "Dairy-free", "Nut-free", "Soy-free"] {
    expect tab.is_disabled(label) and not tab.is_checked(label)
  }

  tab.type("Title", "Corn Free Chana Masala (GF)")
  tab.click("Use this card")
  expect tab.texts(css(".new .face"))
    == ["Chana Masala Some contents are unknown. May contain any allergen."]
}

test "a card that's left half edited changes nothing, and needs a title" {
  tab = open_tab("/")
  tab.click("Change the card")
  tab.type("Title", "  ")
  expect tab.is_disabled("Use this card")
  tab.press("escape")
  expect remark(tab, "Lentil shepherd's pie") == "Has fish" and tab.is_disabled("Undo")
  tab.click("Change the card")
  expect tab.value("Title") == "Lentil Shepherd's Pie"
}

test "a right card is only replaced if something on it is changed" {
  tab = open_tab("/")
  open_dish(tab, "Crunchy slaw")
  tab.click("Change the card")
  tab.click("Use this card")
  expect tab.is_visible("The posted card already says that, so there's nothing to print.")
  expect remark(tab, "Crunchy slaw") == "Card is right"

  tab.click("Change the card")
  tab.click("Sesame")
  tab.click("Use this card")
  expect tab.texts(css(".new .allergens")) == ["Contains Soy"]
  tab.click("Discard the new card")
  expect remark(tab, "Crunchy slaw") == "Card is right"
}

test "an allergen that the card warns of stays ticked, and rules out a claim" {
  tab = open_tab("/")
  tab.click("Change the card")
  tab.type("Title", "Pie (may contain milk)")
  expect tab.is_checked("Milk") and tab.is_disabled("Milk") and tab.is_disabled("Dairy-free")
}

test "the editor says why a title's claim and an unchecked one are left off" {
  tab = Pilaf {
    recipe: "Rice; Butter",
    title: "Vegan Pilaf",
    contains: "milk",
    claims: "Halal",
  }.open()

  tab.click("Change the card")
  expect tab.is_visible(
    "The title makes a claim that this dish can't back, so that's left off the card."
  )
  expect tab.has_text(css("dialog small"), "Ingredients alone can't settle “Halal”.")
  expect tab.texts(css(".preview .face")) == ["Pilaf Contains Milk"]
}
