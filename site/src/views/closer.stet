// A dialog for closing the service, and choosing the batches that are kept.
import widgets/dialog
import ../desk
import ../rules/records { Tag }
import ./notices
import ./pan_picker { PanPicker }

fn leftovers_text(kept: [Tag]) -> Text { kept.size.with_noun("leftover", "leftovers") }

pub view Closer(on.close) {
  var service = ""

  fn close_service(kept: List<Tag>) {
    notices.clear()
    notices.tell("Closed {@service.trim()}, and kept {leftovers_text(kept)}. Undo takes that back.")
    desk.make(:close(@service.trim(), kept))
    on.close()
  }

  // There's no form, since Enter in either field would close the service before she had ticked.
  <dialog.AlertDialog class="roomy" aria-label="Close the service" on.close={on.close()}>
    <div class="stack">
      <h2>"Close the service"</h2>
      <Unfinished/>
      <label>
        "Name of this service" <input placeholder="Thursday lunch" value={edit @service}/>
      </label>
      <p class="muted">
        "Tick the batches that are kept as leftovers. The next service has those, and the same "
        "ingredients, recipes and posted cards. The other batches and your decisions go."
      </p>
      <PanPicker>
        view buttons(kept) {
          <button class="end" on.click={on.close()}>"Cancel"</button>
          <button class="primary" disabled={@service.is_blank()} on.click={close_service(kept)}>
            "Close, and keep {leftovers_text(kept)}"
          </button>
        }
      </PanPicker>
    </div>
  </dialog.AlertDialog>
}

view Unfinished() {
  live open = desk.check.open_problems()
  live waiting = desk.check.to_print().size

  <div
    class="prompt unfinished"
    data-status={if @open + @waiting > 0 { "unconfirmed" } else { "right" }}
  >
    <p>
      if @open == 0 {
        "No problem is still open."
      } else {
        "{@open.with_noun("problem is", "problems are")} still open. You can close all the same."
      }
      if @waiting > 0 {
        " {@waiting.with_noun("new card has", "new cards have")} yet to go up, and will be dropped."
      }
    </p>
  </div>
}
