// A dialog for adding batches to the service, from a file or from pasted rows.
import icons { Icon }
import uploads
import extra/code_view { CodeField }
import widgets/dialog
import ../desk
import ../rules/additions { addition_of }
import ../rules/phrases
import ../rules/sheets { Sheet, Unreadable }
import ./loading
import ./notices

fn add_batches(source: Str, text: Str) {
  loaded = sheets.read(text)
  if loaded.sheet != :batches {
    fail Unreadable { reason: "Those are the headings of {loaded.sheet.name}, and not of batches." }
  }

  rows = loaded.records.batches
  addition = addition_of(rows, desk.today.records.batches)
  if not addition.changed.is_empty() {
    numbers = phrases.listed(addition.changed.map(batch => batch.number))
    fail Unreadable { reason: "This service's record has something different for {numbers}." }
  }

  notices.clear()
  notices.tell("Added {addition.fresh.size.with_noun("batch", "batches")} from {source}.")
  skipped = rows.size - addition.fresh.size
  if skipped > 0 {
    notices.tell("Skipped {skipped.with_noun("row that was", "rows that were")} already on record.")
  }

  for remark in loaded.remarks { notices.tell(remark) }
  notices.make_and_warn(:add_batches(rows))
}

pub view BatchAdder(on.close) {
  var text = ""
  var problem: Text? = none

  fn refuse(reason: Str) { @problem = "Nothing was added. {reason}" }

  fn add_text() {
    add_batches("your text", @text) catch refusal { return refuse(refusal.reason) }
    on.close()
  }

  action add_file(files: List<File>) {
    skip if running

    [file] = files else return refuse("Add one file at a time.")
    add_batches(Files.name(file), await loading.text_of(file)) catch refusal {
      return refuse(refusal.reason)
    }

    await on.close()
  }

  // As in the editor for a sheet, neither a stray click nor Escape loses what's been typed.
  <dialog.AlertDialog
    class="roomy"
    aria-label="Add batches"
    on.close={if @text.is_empty() { on.close() }}
  >
    <uploads.DropZone class="adder" on.files={add_file(value)}>
      <form on.submit={add_text()}>
        <h2>"Add batches"</h2>
        <p class="muted">
          "Choose a file, or paste rows under their headings: "
          "{Sheet.batches.headings().join(", ")}. Rows that are already on record are skipped, so "
          "the kitchen's whole sheet will do. Your decisions all stay. "
          "To leave the text by keyboard, press Escape and then Tab."
        </p>
        <div class="text"><CodeField aria-label="The rows to add" value={edit @text}/></div>
        if @problem is some(reason) { <p class="alert danger" role="alert">{reason}</p> }
        <footer>
          <button type="button" on.click={on.close()}>"Cancel"</button>
          <uploads.FileButton accept=".csv,.tsv,.txt" multiple={false} on.files={add_file(value)}>
            <Icon name={icons.upload}/>"Add from a file"
          </uploads.FileButton>
          <button class="primary" disabled={@text.is_blank()}>"Add these rows"</button>
        </footer>
      </form>
    </uploads.DropZone>
  </dialog.AlertDialog>
}
