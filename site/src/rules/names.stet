// Comparing the names that people type into four different sheets.
import unicode

// Two names mean the same thing if they differ only in case or spacing.
pub fn key(name: Str) -> Text { unicode.name_key(name).words().list().join(" ") }

pub fn are_same(one: Str, other: Str) -> Bool { key(one) == key(other) }

expect are_same(" Crème  Fraîche", "CRÈME fraîche ")
expect not are_same("B-101", "B-110")
