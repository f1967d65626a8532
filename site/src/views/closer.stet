// A dialog for closing the service, and choosing the batches that are kept.
import icons { Icon }
import extra/data_table
import extra/data_table/selection
import widgets/dialog
import ../desk
import ./notices
import ./pan_rows { PanRow, pan_columns, row_id, row_of }

pub view Closer(on.close) {
  var service = ""

  // The table's own selection is dropped whenever its search changes.
  var ticks = selection.empty<PanRow>()

  live pans = desk.today.records.pans()
  live table = data_table.table(@pans.map(pan => row_of(pan)), row => row.id, pan_columns())
  live shown = @table.page.map(row => (row.id, row.record))
  live found = @table.matching_rows().map(row => (row.id, row))
  live kept = @pans.map(pan => pan.tag()).filter(tag => @ticks.picked.has(row_id(tag)))
  live leftovers = @kept.size.with_noun("leftover", "leftovers")

  // Another tab may take a batch away, and then give its number to a new one.
  task drop_lost_ticks {
    restart on @pans

    @ticks.keep_only(Set.of(@pans.map(pan => row_id(pan.tag()))))
  }

  fn tick(id: Str, is_run: Bool) {
    at = @shown.find_where(row => row.0 == id) else return
    @ticks.click(@shown, at, is_run)
  }

  fn close_service() {
    notices.clear()
    notices.tell("Closed {@service.trim()}, and kept {@leftovers}. Undo takes that back.")
    desk.make(:close(@service.trim(), @kept))
    on.close()
  }

  // There's no form, since Enter in either field would close the service before she had ticked.
  <dialog.AlertDialog class="roomy" aria-label="Close the service" on.close={on.close()}>
    <div class="stack">
      <h2>"Close the service"</h2>
      <Unfinished/>
      <label>
        "Name of this service" <input placeholder="Thursday lunch" value={edit @service}/>
      </label>
      <p class="muted">
        "Tick the batches that are kept as leftovers. The next service has those, and the same "
        "ingredients, recipes and posted cards. The other batches and your decisions go."
      </p>
      <data_table.Search table={@table} label="Search the batches on hand"/>
      <data_table.Table
        table={@table}
        label="Batches on hand"
        empty="There are no batches."
        style.max-height="38vh"
      >
        view header(index, column) {
          if column.field == "batch" {
            <BatchHeader
              table={@table}
              ticked={@shown.count(row => @ticks.picked.has(row.0))}
              on.tick={@ticks.set(@shown, value)}
            />
          } else {
            <data_table.Header table={@table} index={index} column={column}/>
          }
        }
        view cell(row, field) {
          if field == "batch" {
            <div class="tick">
              <input
                type="checkbox"
                aria-label="Select {row.batch}"
                checked={@ticks.picked.has(row.id)}
                on.click={tick(row.id, event.shift)}
              />
              {row.batch}
            </div>
          } else {
            {@table.cell_text(row, field)}
          }
        }
      </data_table.Table>
      <data_table.Footer table={@table}/>
      <footer class="row">
        if not @found.all(row => @ticks.picked.has(row.0)) {
          <button class="ghost small" on.click={@ticks.set(@found, true)}>
            "Select all {@found.size}"
          </button>
        }
        if not @kept.is_empty() {
          <button class="ghost small" on.click={@ticks = selection.empty()}>
            "Clear selection"
          </button>
        }
        <button class="end" on.click={on.close()}>"Cancel"</button>
        <button class="primary" disabled={@service.is_blank()} on.click={close_service()}>
          "Close, and keep {@leftovers}"
        </button>
      </footer>
    </div>
  </dialog.AlertDialog>
}

// `ticked` counts the rows on this page of the table, which the box ticks or unticks.
view BatchHeader(table: data_table.table<PanRow>, ticked: Size, on.tick: Bool) {
  live is_descending: Bool? = if table.sort is some(it) and it.field == "batch" {
    it.is_descending
  } else {
    none
  }

  <th scope="col" aria-sort={@is_descending.map(it => if it { "descending" } else { "ascending" })}>
    <div class="tick">
      <input
        type="checkbox"
        aria-label="Select all rows shown"
        checked={0 < ticked and ticked == table.page.size}
        indeterminate={0 < ticked < table.page.size}
        on.change={on.tick(checked)}
      />
      <button class="plain" on.click={table.click_header("batch", adds: event.shift)}>
        "Batch"
        if @is_descending is some(it) {
          <Icon name={if it { icons.arrow_down } else { icons.arrow_up }}/>
        }
      </button>
    </div>
  </th>
}

view Unfinished() {
  live open = desk.check.open_problems()
  live waiting = desk.check.to_print().size

  <div
    class="prompt unfinished"
    data-status={if @open + @waiting > 0 { "unconfirmed" } else { "right" }}
  >
    <p>
      if @open == 0 {
        "No problem is still open."
      } else {
        "{@open.with_noun("problem is", "problems are")} still open. You can close all the same."
      }
      if @waiting > 0 {
        " {@waiting.with_noun("new card has", "new cards have")} yet to go up, and will be dropped."
      }
    </p>
  </div>
}
