// What the manager is looking at. None of this is saved.
import ./rules/kitchen { Id }

pub table Screen | label: Str {
  line           | "The line"
  trace          | "Trace"
  sheets         | "Sheets"
  print          | "Print"
}

// A place on the line has a dish, or only a card.
pub type Place = dish(Text) | stray(Int)

pub var screen = Screen.line
pub var place: Place? = none
pub var followed: Id? = none

pub fn show(chosen: Screen) { @screen = chosen }

pub fn show_place(chosen: Place) { (@screen, @place) = (:line, chosen) }

// On a phone, this goes back to the list.
pub fn leave_place() { @place = none }

pub fn follow(id: Id) { (@screen, @followed) = (:trace, id) }
