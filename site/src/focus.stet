// What the manager is looking at. None of this is saved.

// A place on the line has a dish, or only a card.
pub type Place = dish(Text) | stray(Int)

pub var place: Place? = none

pub fn show_place(chosen: Place) { @place = chosen }

// On a phone, this goes back to the list.
pub fn leave_place() { @place = none }
