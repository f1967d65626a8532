// The batches that were kept from earlier services, each of which can go on the line or be thrown
// out.
import text_search
import extra/data_table
import widgets/combobox
import widgets/dialog
import ../desk
import ../focus
import ../rules/phrases
import ../rules/records { Leftover, Tag }
import ../rules/stations
import ./notices
import ./pan_rows { pan_columns, row_id, row_of }

fn discard(tag: Tag) {
  notices.clear()
  notices.tell("Threw out {tag.text()}. Undo takes that back.")
  if phrases.still_in_text(desk.check.kitchen, desk.today.records.batches, tag) is some(text) {
    notices.tell(text)
  }

  notices.make_and_warn(:throw_out(tag))
}

pub view Leftovers() {
  var placing: Tag? = none

  live leftovers = desk.today.records.leftovers_on_hand()
  live columns = pan_columns() + [data_table.column("line", "On the line", has_data: false)]
  live table = data_table.table(@leftovers.map(it => row_of(it.pan())), row => row.id, @columns)

  <section class="panel stack leftovers">
    <h2 class="eyebrow">"Leftovers"</h2>
    <p class="muted">
      "Each keeps all that was in it at closing, and has whatever the labels have added since. "
      "A row names one by its number."
    </p>
    <data_table.Table table={@table} label="Leftovers">
      view cell(row, field) {
        if field != "line" {
          {@table.cell_text(row, field)}
        } else if @leftovers.first_where(it => row_id(it.tag()) == row.id) is some(leftover) {
          tag = leftover.tag()
          <div class="row">
            <Station leftover={leftover} on.place={@placing = tag}/>
            <button class="small end" aria-label="Throw out {tag.text()}" on.click={discard(tag)}>
              "Throw out"
            </button>
          </div>
        }
      }
    </data_table.Table>
    <data_table.Footer table={@table}/>
  </section>

  // Another tab may have closed the service or thrown it out meanwhile.
  if @placing is some(tag) and @leftovers.any(it => it.tag() == tag) {
    <StationPicker tag={tag} on.close={@placing = none}/>
  }
}

view Station(leftover: Leftover, on.place) {
  live tag = leftover.tag()

  fn take_off() {
    notices.clear()
    notices.tell("Took {@tag.text()} off the line.")
    notices.make_and_warn(:set_station(@tag, ""))
  }

  if leftover.batch.station.is_blank() {
    <button class="small" aria-label="Put {@tag.text()} on the line" on.click={on.place()}>
      "Put on the line"
    </button>
  } else {
    "{leftover.batch.station} "
    <button class="small" aria-label="Take {@tag.text()} off the line" on.click={take_off()}>
      "Take off"
    </button>
  }
}

view StationPicker(tag: Tag, on.close) {
  var station = ""

  live known = focus.stations.map(it => it.name).filter(name => name != stations.station_name(""))
  live options = @known.filter(name => text_search.contains(name, @station.trim()))

  fn put_on() {
    notices.clear()
    notices.tell("Put {tag.text()} on the line at {@station.trim()}.")
    notices.make_and_warn(:set_station(tag, @station.trim()))
    on.close()
  }

  <dialog.Dialog aria-label="Put a leftover on the line" on.close={on.close()}>
    <form on.submit={put_on()}>
      <h2>"Put {tag.text()} on the line"</h2>
      <p class="muted">"It will be checked against its card, and against its station's name."</p>
      <combobox.Combobox
        aria-label="Its station"
        placeholder="Its station"
        no_options=""
        text={@station}
        options={@options}
        on.input={@station = value}
        on.pick={@station = value}
      >
        view row(name) { {name} }
      </combobox.Combobox>
      <footer>
        <button type="button" on.click={on.close()}>"Cancel"</button>
        <button class="primary" disabled={@station.is_blank()}>"Put it on the line"</button>
      </footer>
    </form>
  </dialog.Dialog>
}
