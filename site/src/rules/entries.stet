// The words under a card's Contains that aren't one of the allergens.
import ./denials { begins_with_not, only_warns_off, is_denial, promises_against }
import ./promises { Promise, unclear_promise }
import ./titles { promises_in }

// Whether it's something like kiwi, and neither denies nor claims anything.
pub fn is_food(entry: Str) -> Bool { not is_denial(entry) and promises_in(entry).is_empty() }

// All that a diner might take it to promise. A claim such as "nut-free" is still a claim when it's
// written among the allergens.
pub fn possible_promises(entry: Str) -> List<Promise> {
  // In "Not spicy and vegan", the "not" may end at the "and".
  spelled = entry.replace("&", " and ")
  var promises =
    promises_in(if begins_with_not(entry) { spelled.cut_text(" and ").1 else "" } else { entry })
  if is_denial(entry) and not only_warns_off(entry) { promises += promises_against(entry) }
  promises
}

// One that no allergen breaks, such as "sugar-free", only matters as a denial.
pub fn unclear_promise_in(entry: Str) -> Promise? {
  readings = possible_promises(entry)
  if readings.all(it => it is :other(_)) { none } else { unclear_promise(entry, readings) }
}
