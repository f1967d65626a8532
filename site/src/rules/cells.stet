// Reading the names that a sheet keeps in one cell, as under Ingredients, Used or Left out.
import ./records { Use }

// Names are separated by semicolons or lines, since one such as "Tomatoes, canned" has a comma.
pub fn names_in(cell: Str) -> List<Text> {
  claim every part in cell.replace("\n", ";").split(';') {
    part.is_blank() or result.has(part.trim())
  }

  parts = cell.replace("\n", ";")
  parts.split(';').list().filter(part => not part.is_blank()).map(part => Text(part.trim()))
}

const marker = " instead of "

// Only the marker and the spaces round it are dropped.
spec fn is_use_of(use: Use, entry: Str) -> Bool {
  match use.instead_of {
    none => use.name == entry
    some(planned) => any at in 0..=entry.size - marker.size {
      use.name == entry[..at].trim() and planned == entry[at + marker.size..].trim()
    }
  }
}

fn use_in(entry: Str) -> Use {
  claim is_use_of(result, entry)

  at = entry.lower_ascii().find_bytes(marker) else return Use { name: entry }
  Use { name: entry[..at].trim(), instead_of: entry[at + marker.size..].trim() }
}

pub fn uses_in(cell: Str) -> List<Use> {
  claim result.size == names_in(cell).size
  claim every at, entry in names_in(cell) { result.get(at) is some(use) and is_use_of(use, entry) }

  names_in(cell).map(entry => use_in(entry))
}
