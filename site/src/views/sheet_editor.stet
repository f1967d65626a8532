// A dialog for typing a sheet, or pasting it from a spreadsheet.
import extra/code_view { CodeField }
import widgets/dialog
import ../desk
import ../rules/sheets { Sheet }
import ./loading
import ./notices

table side_effect(sheet: Sheet) -> Str {
  :batches => "A changed sheet of batches clears your swaps, pulls, confirmations and unposted cards. To keep them, use Add batches."
  :cards   => "A changed sheet of cards clears your pairings and unposted cards."
  else     => "Every dish will be checked again."
}

pub view SheetEditor(sheet: Sheet, on.close) {
  var text = sheet.write(desk.today.records)
  var problem: Text? = none
  var keeps_sample = false

  live is_changed = @text != sheet.write(desk.today.records)

  fn save() {
    if not @is_changed { return on.close() }
    loaded = sheets.read(@text) catch refusal {
      @problem = refusal.reason
      return
    }

    if loaded.sheet != sheet {
      @problem =
        "Those are the headings of {loaded.sheet.name}, and this sheet is for {sheet.name}."
      return
    }

    notices.clear()
    loading.report("your text", loaded)
    desk.make(if @keeps_sample { :edit_sample(loaded) } else { :load_files([loaded]) })
    on.close()
  }

  // A stray click outside mustn't lose a sheet's worth of typing. Nor must Escape, which is how the
  // keyboard gets out of the field.
  <dialog.AlertDialog
    class="roomy"
    aria-label="Edit the sheet"
    on.close={if not @is_changed { on.close() }}
  >
    <form on.submit={save()}>
      <h2>{sheet.title}</h2>
      <p class="muted">
        "Type here, or paste cells from a spreadsheet with their headings. {side_effect(sheet)} "
        "To leave the text by keyboard, press Escape and then Tab."
      </p>
      <div class="text"><CodeField aria-label="The sheet as text" value={edit @text}/></div>
      if desk.today.is_sample {
        <label>
          <input type="checkbox" checked={edit @keeps_sample}/>
          "I'm only trying out the sample, so keep its other sheets"
        </label>
      }
      if @problem is some(reason) { <p class="alert danger" role="alert">{reason}</p> }
      <footer>
        <button type="button" on.click={on.close()}>"Cancel"</button>
        <button class="primary">"Use this sheet"</button>
      </footer>
    </form>
  </dialog.AlertDialog>
}
