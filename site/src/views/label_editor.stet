// Entering what an ingredient's label says, as when the tub or its data sheet turns up.
import icons { Icon }
import widgets/dialog
import ../desk
import ../rules/concerns { Concern, in_order }
import ../rules/kitchen { Id }
import ./ticks { set_ticked }

pub view LabelButton(id: Id, label: Str, on.click) {
  var is_open = false

  <button
    class="small"
    on.click={
      on.click()
      @is_open = true
    }
  >
    <Icon name={icons.tag}/>{label}
  </button>
  if @is_open {
    <LabelEditor key={id} id={id} on.close={@is_open = false}/>
  }
}

view LabelEditor(id: Id, on.close) {
  var ticked = Concern.all.filter(concern => desk.check.kitchen.brings(id, concern))

  live name: Text = desk.check.kitchen.name_of(id)

  fn save() {
    desk.make(:relabel(@name, in_order(@ticked)))
    on.close()
  }

  <dialog.Dialog aria-label="Label" on.close={on.close()}>
    <form on.submit={save()}>
      <h2>"The label of {@name}"</h2>
      <fieldset class="chips">
        <legend>"It contains, or may contain"</legend>
        for concern in Concern.all.filter(concern => concern != :unknown) {
          <label>
            <input
              type="checkbox"
              checked={@ticked.has(concern)}
              on.change={set_ticked(edit @ticked, concern, checked)}
            />
            {concern.label}
          </label>
        }
      </fieldset>
      <label>
        <input
          type="checkbox"
          checked={not @ticked.has(:unknown)}
          on.change={set_ticked(edit @ticked, :unknown, not checked)}
        />
        "I've read the whole label, and that's everything"
      </label>
      <p class="muted">
        if @ticked.has(:unknown) {
          "Until then its contents are unknown, and no dish that has it can make a claim."
        } else {
          "Every batch on record that used it will be checked again."
        }
        if not desk.today.records.kept.is_empty() {
          " A leftover keeps all that was in it at closing."
        }
      </p>
      <footer>
        <button type="button" on.click={on.close()}>"Cancel"</button>
        <button class="primary">"Save the label"</button>
      </footer>
    </form>
  </dialog.Dialog>
}
