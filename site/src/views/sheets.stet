// The four sheets: loading them, reading them and taking them away again.
import fields
import icons { Icon }
import uploads
import extra/data_table
import widgets/tabs
import widgets/toasts
import ../desk
import ../rules/cooking { unmatched_names }
import ../rules/day { Day }
import ../rules/phrases
import ../rules/sheets { Sheet }
import ./batch_adder { BatchAdder }
import ./closer { Closer }
import ./leftovers { Leftovers }
import ./loading
import ./notices { Notices }
import ./sheet_editor { SheetEditor }

var shown = Sheet.cards

fn guidance(sheet: Sheet) -> Text {
  match sheet {
    :cards => "The cards as they're posted on the line, with their allergens and claims."
    :batches => "What was really cooked. A batch follows its recipe, apart from what's under Left "
      + "out and Used, such as “B-101” or “Olive oil instead of Butter”. It's on the line if it has "
      + "a station."
    :recipes => "What each dish or sauce calls for, with semicolons between. A recipe can call for "
      + "another."
    :ingredients =>
      "What each label says, including meat, pork, honey and alcohol. Write “none” for "
        + "one with nothing to declare, since a blank means that its contents are unknown."
  }
}

fn start_over(day: Day, message: Str) {
  desk.make(:start_over(day))
  notices.clear()
  toasts.show("{message} Undo takes that back.")
}

type Dialog = add_batches | close_service

pub view Sheets() {
  var open: Dialog? = none

  live unmatched = unmatched_names(desk.today.records)

  <uploads.DropZone class="stack sheets" on.files={loading.load_files(value)}>
    <header class="masthead">
      <hgroup>
        <h1>"The day's four sheets"</h1>
        <p>
          "Drop CSV files here. Each is recognized by its headings, and none leaves this browser."
        </p>
      </hgroup>
      <div class="row">
        <button class="ghost" on.click={start_over(desk.sample_day(), "This is the sample lunch.")}>
          "Load the sample"
        </button>
        <button class="ghost" on.click={start_over(Day {}, "The sheets are empty.")}>
          "Start empty"
        </button>
        <uploads.FileButton
          class="primary"
          accept=".csv,.tsv,.txt"
          on.files={loading.load_files(value)}
        >
          <Icon name={icons.upload}/>"Load CSV files"
        </uploads.FileButton>
      </div>
    </header>
    <div class="row service">
      <p class="muted">"As the kitchen goes on cooking:"</p>
      <button on.click={@open = :add_batches}><Icon name={icons.plus}/>"Add batches"</button>
      <button on.click={@open = :close_service}>
        <Icon name={icons.refrigerator}/>"Close the service"
      </button>
    </div>
    <Notices/>
    if not @unmatched.is_empty() {
      <div class="prompt unmatched" data-status="unconfirmed">
        <p>
          "No sheet says what's in {phrases.listed(@unmatched, last_joint: "or")}, "
          "so those contents count as unknown."
        </p>
      </div>
    }
    if not desk.today.records.leftovers_on_hand().is_empty() { <Leftovers/> }
    <section class="panel stack">
      <tabs.Tabs
        id="sheets"
        aria-label="Sheets"
        items={Sheet.all}
        selected={@shown}
        on.select={@shown = value}
      >
        view label(sheet) {
          "{sheet.title} "
          <small class="muted wide-only">{sheet.rows(desk.today.records).size}</small>
        }
      </tabs.Tabs>
      <tabs.Panel id="sheets"><SheetTable key={@shown} sheet={@shown}/></tabs.Panel>
    </section>
  </uploads.DropZone>

  // Inside the zone, a file that's dropped on a dialog would replace its sheet.
  if @open == :add_batches { <BatchAdder on.close={@open = none}/> }
  if @open == :close_service { <Closer on.close={@open = none}/> }
}

// A table finds its cells by field, so this has one for each heading of any sheet.
data Row {
  id: Text,
  card: Text = "",
  station: Text = "",
  contains: Text = "",
  claims: Text = "",
  batch: Text = "",
  recipe: Text = "",
  made: Text = "",
  used: Text = "",
  left_out: Text = "",
  ingredients: Text = "",
  ingredient: Text = "",
  note: Text = "",
}

Row is fields.Fields

fn field_of(heading: Str) -> Text { heading.lower_ascii().replace(" ", "_") }

fn rows_of(sheet: Sheet) -> List<Row> {
  var rows = List<Row>()
  for at, cells in sheet.rows(desk.today.records) {
    var texts = Map<Text, Text>()
    texts["id"] = "{at}"
    for column, heading in sheet.headings() { texts[field_of(heading)] = cells[column] }
    rows.push(fields.read<Row>(texts) else panic("a row holds any text"))
  }

  rows
}

view SheetTable(sheet: Sheet) {
  var is_editing = false

  live columns = sheet.headings().map(heading => data_table.column(field_of(heading), heading))
  live table = data_table.table(rows_of(sheet), row => row.id, @columns)

  fn download() {
    // The mark at the front tells Excel that this is UTF-8.
    text = "\u{feff}{sheet.write(desk.today.records)}"
    Files.download(Files.from_bytes("{sheet.name}.csv", "text/csv", text))
  }

  <div class="stack">
    <p class="muted">{guidance(sheet)}</p>
    <div class="row">
      <data_table.Search table={@table} label="Search the {sheet.name}"/>
      <button class="end" on.click={@is_editing = true}>
        <Icon name={icons.pen_line}/>"Paste or edit"
      </button>
      <button on.click={download()}><Icon name={icons.download}/>"Download"</button>
    </div>
    <data_table.Table table={@table} label={sheet.title} empty="No {sheet.name} are loaded yet."/>
    <data_table.Footer table={@table}/>
  </div>
  if @is_editing {
    <SheetEditor sheet={sheet} on.close={@is_editing = false}/>
  }
}
