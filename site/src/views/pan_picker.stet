// A table of the batches on hand, with a checkbox for each.
import icons { Icon }
import extra/data_table
import extra/data_table/selection
import ../desk
import ../rules/records { Tag }
import ./pan_rows { PanRow, pan_columns, row_id, row_of }

// `buttons` go at the end of its footer, and are given the batches that are ticked.
pub view PanPicker(buttons: view(List<Tag>)) {
  // The table's own selection is dropped whenever its search changes.
  var ticks = selection.empty<PanRow>()

  live pans = desk.today.records.pans()
  live table = data_table.table(@pans.map(pan => row_of(pan)), row => row.id, pan_columns())
  live shown = @table.page.map(row => (row.id, row.record))
  live found = @table.matching_rows().map(row => (row.id, row))
  live ticked = @pans.map(pan => pan.tag()).filter(tag => @ticks.picked.has(row_id(tag)))

  // Another tab may take a batch away, and then give its number to a new one.
  task drop_lost_ticks {
    restart on @pans

    @ticks.keep_only(Set.of(@pans.map(pan => row_id(pan.tag()))))
  }

  fn tick(id: Str, is_run: Bool) {
    at = @shown.find_where(row => row.0 == id) else return
    @ticks.click(@shown, at, is_run)
  }

  <div class="stack">
    <data_table.Search table={@table} label="Search the batches on hand"/>
    <data_table.Table
      table={@table}
      label="Batches on hand"
      empty="There are no batches."
      style.max-height="38vh"
    >
      view header(index, column) {
        if column.field == "batch" {
          <BatchHeader
            table={@table}
            ticked={@shown.count(row => @ticks.picked.has(row.0))}
            on.tick={@ticks.set(@shown, value)}
          />
        } else {
          <data_table.Header table={@table} index={index} column={column}/>
        }
      }
      view cell(row, field) {
        if field == "batch" {
          <div class="tick">
            <input
              type="checkbox"
              aria-label="Select {row.batch}"
              checked={@ticks.picked.has(row.id)}
              on.click={tick(row.id, event.shift)}
            />
            {row.batch}
          </div>
        } else {
          {@table.cell_text(row, field)}
        }
      }
    </data_table.Table>
    <data_table.Footer table={@table}/>
    <footer class="row">
      if not @found.all(row => @ticks.picked.has(row.0)) {
        <button class="ghost small" on.click={@ticks.set(@found, true)}>
          "Select all {@found.size}"
        </button>
      }
      if not @ticked.is_empty() {
        <button class="ghost small" on.click={@ticks = selection.empty()}>"Clear selection"</button>
      }
      buttons(@ticked)
    </footer>
  </div>
}

// `ticked` counts the rows on this page of the table, which the box ticks or unticks.
view BatchHeader(table: data_table.table<PanRow>, ticked: Size, on.tick: Bool) {
  live is_descending: Bool? = if table.sort is some(it) and it.field == "batch" {
    it.is_descending
  } else {
    none
  }

  <th scope="col" aria-sort={@is_descending.map(it => if it { "descending" } else { "ascending" })}>
    <div class="tick">
      <input
        type="checkbox"
        aria-label="Select all rows shown"
        checked={0 < ticked and ticked == table.page.size}
        indeterminate={0 < ticked < table.page.size}
        on.change={on.tick(checked)}
      />
      <button class="plain" on.click={table.click_header("batch", adds: event.shift)}>
        "Batch"
        if @is_descending is some(it) {
          <Icon name={if it { icons.arrow_down } else { icons.arrow_up }}/>
        }
      </button>
    </div>
  </th>
}
