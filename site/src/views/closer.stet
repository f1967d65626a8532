// A dialog for closing the service, and choosing the batches that are kept.
import extra/data_table
import widgets/dialog
import ../desk
import ./loading
import ./pan_rows { pan_columns, row_id, row_of }

pub view Closer(on.close) {
  var service = ""

  live pans = desk.today.records.pans()
  live table =
    data_table.table(@pans.map(pan => row_of(pan)), row => row.id, pan_columns(), selectable: true)
  live kept = @pans.map(pan => pan.tag()).filter(tag => @table.selected.has(row_id(tag)))
  live leftovers = @kept.size.with_noun("leftover", "leftovers")

  fn close_service() {
    loading.clear_notices()
    loading.tell("Closed {@service.trim()}, and kept {@leftovers}. Undo takes that back.")
    desk.make(:close(@service.trim(), @kept))
    on.close()
  }

  // There's no form, since Enter in either field would close the service before she had ticked.
  <dialog.AlertDialog class="roomy" aria-label="Close the service" on.close={on.close()}>
    <div class="stack">
      <h2>"Close the service"</h2>
      <Unfinished/>
      <label>
        "Name of this service" <input placeholder="Thursday lunch" value={edit @service}/>
      </label>
      <p class="muted">
        "Tick the batches that are kept as leftovers. The next service has those, and the same "
        "ingredients, recipes and posted cards. The other batches and your decisions go."
      </p>
      <data_table.Search table={@table} label="Search the batches on hand"/>
      <data_table.Table
        table={@table}
        label="Batches on hand"
        empty="There are no batches."
        style.max-height="38vh"
      />
      <data_table.Footer table={@table}/>
      <footer class="row">
        <button class="end" on.click={on.close()}>"Cancel"</button>
        <button class="primary" disabled={@service.is_blank()} on.click={close_service()}>
          "Close, and keep {@leftovers}"
        </button>
      </footer>
    </div>
  </dialog.AlertDialog>
}

view Unfinished() {
  live open = desk.check.open_problems()
  live waiting = desk.check.to_print().size

  <div
    class="prompt unfinished"
    data-status={if @open + @waiting > 0 { "unconfirmed" } else { "right" }}
  >
    <p>
      if @open == 0 {
        "No problem is still open."
      } else {
        "{@open.with_noun("problem is", "problems are")} still open. You can close all the same."
      }
      if @waiting > 0 {
        " {@waiting.with_noun("new card has", "new cards have")} yet to go up, and will be dropped."
      }
    </p>
  </div>
}
