// Steps and questions that the page tests share.
import test_tabs { BrowserTab, becomes_true, css }

pub fn open_dish(tab: BrowserTab, name: Str) { tab.click(css(".place b", text: name)) }

// What the list says under a dish's name.
pub fn remark(tab: BrowserTab, name: Str) -> Text {
  at = tab.texts(css(".place b")).find(name) else panic("{name} isn't on the line")
  tab.texts(css(".place small"))[at]
}

// Each warning as a line of text, with its chains.
pub fn warnings(tab: BrowserTab) -> List<Text> { tab.texts(css(".finding.denied")) }

pub fn open_screen(tab: BrowserTab, name: Str) {
  at = tab.texts(css("[role=tab]")).find_where(label => label.starts_with(name))
    else panic("there's no tab for {name}")
  tab.click(css("[role=tab]", text: tab.texts(css("[role=tab]"))[at]))
}

pub fn change_card(tab: BrowserTab, name: Str) {
  open_dish(tab, name)
  tab.click("Change the card")
  tab.click("Use this card")
}

// Loads files, each given as its name and its text, and leaves the sheets showing.
pub fn load(tab: BrowserTab, files: [(Str, Str)]) {
  open_screen(tab, "Sheets")
  for (name, text) in files { tab.add_file(name, "text/csv", text.bytes) }
  tab.drop_files(css(".sheets"), files.map(file => file.0))
  expect becomes_true(5s, () => tab.is_visible(css(".notices")))
}

pub fn confirm_words(tab: BrowserTab) { tab.click("These words promise nothing") }

// The cards on the Print screen, which is left showing.
pub fn cards_to_print(tab: BrowserTab) -> List<Text> {
  open_screen(tab, "Print")
  tab.texts(css(".cards .face"))
}

// Prints and posts the one new card, and goes back to the line.
pub fn print_and_post(tab: BrowserTab) {
  open_screen(tab, "Print")
  tab.click("Print 1 card")
  tab.click("Mark 1 as posted")
  open_screen(tab, "The line")
}

// Leaves the sheets showing, or the dialog if the rows are refused.
pub fn add_rows(tab: BrowserTab, rows: Str) {
  open_screen(tab, "Sheets")
  tab.click("Add batches")
  tab.paste("The rows to add", "Batch,Recipe,Station,Used,Left out\n{rows}")
  tab.click("Add these rows")
}

pub fn notices(tab: BrowserTab) -> List<Text> { tab.texts(css(".notices li")) }

// The chains behind the open dish's warnings.
pub fn chains(tab: BrowserTab) -> List<Text> { tab.texts(css(".finding.denied .chain")) }

// Each of `kept` is a batch's number. Leaves the sheets showing.
pub fn close_service(tab: BrowserTab, name: Str, kept: [Str]) {
  open_screen(tab, "Sheets")
  tab.click("Close the service")
  tab.type("Name of this service", name)
  for number in kept { tab.click("Select {number}") }
  tab.click(css("dialog .primary"))
}

pub fn load_batches(tab: BrowserTab, rows: Str) {
  load_sheet(tab, "Batch,Recipe,Station,Used,Left out\n{rows}")
}

// Leaves the line showing.
pub fn load_sheet(tab: BrowserTab, text: Str) {
  open_screen(tab, "Sheets")
  if tab.is_visible("Dismiss") { tab.click("Dismiss") }
  load(tab, [("sheet.csv", text)])
  open_screen(tab, "The line")
}

pub fn follow(tab: BrowserTab, name: Str) {
  open_screen(tab, "Trace")
  tab.type("Follow an ingredient or a batch", name)
  tab.press("enter")
}

// Ticks or unticks one box of an ingredient's label, and goes back to the line.
pub fn relabel(tab: BrowserTab, name: Str, box: Str) {
  follow(tab, name)
  tab.click("Edit its label")
  tab.click(box)
  tab.click("Save the label")
  open_screen(tab, "The line")
}

// What's in the open dish.
pub fn contents(tab: BrowserTab) -> List<Text> { tab.texts(css(".ticket li b")) }

// Leaves the sheets showing.
pub fn throw_out(tab: BrowserTab, leftover: Str) {
  open_screen(tab, "Sheets")
  tab.click("Throw out {leftover}")
}

// Leaves the line showing.
pub fn put_on_line(tab: BrowserTab, leftover: Str, station: Str) {
  open_screen(tab, "Sheets")
  tab.click("Put {leftover} on the line")
  tab.type("Its station", station)
  tab.press("enter")
  open_screen(tab, "The line")
}
