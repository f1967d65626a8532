// Sets the rows that are being added beside the batches that a service already has.
import ./names
import ./records { Batch }
import ./written { has_distinct_numbers, has_number }

// `fresh` rows have new numbers. `changed` ones have the number of a batch that they differ from.
pub data Addition { fresh: List<Batch>, changed: List<Batch> }

// Every cell is compared, and case and spacing aren't a difference.
pub fn is_unchanged(row: Batch, batch: Batch) -> Bool {
  names.are_same(row.number, batch.number)
    and names.are_same(row.recipe, batch.recipe)
    and names.are_same(row.made, batch.made)
    and names.are_same(row.station, batch.station)
    and row.used.map(use => names.key(use.text())) == batch.used.map(use => names.key(use.text()))
    and row.left_out.map(name => names.key(name)) == batch.left_out.map(name => names.key(name))
}

pub fn addition_of(rows: [Batch], batches: [Batch]) -> Addition {
  claim every row: Batch {
    result.fresh.has(row) == (rows.has(row) and not has_number(batches, names.key(row.number)))
  }

  // No row is passed over in silence, unless the record has it already.
  claim every row in rows {
    result.fresh.has(row) or result.changed.has(row) or any it in batches { is_unchanged(row, it) }
  }

  claim every row in result.changed {
    rows.has(row) and any it in batches {
      names.are_same(row.number, it.number) and not is_unchanged(row, it)
    }
  }

  claim if has_distinct_numbers(rows) { has_distinct_numbers(result.fresh) }

  known = Map.of(batches, batch => (names.key(batch.number), batch))
  var fresh = List<Batch>(), changed = List<Batch>()
  for row in rows {
    match known.get(names.key(row.number)) {
      none => fresh.push(row)
      some(batch) => if not is_unchanged(row, batch) { changed.push(row) }
    }
  }

  Addition { fresh, changed }
}
