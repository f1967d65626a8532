// Reading the files that the manager chooses or drops, and telling her how that went.
import ../desk
import ../rules/changes { Change }
import ../rules/phrases
import ../rules/sheets { Loaded, Unreadable }

data Notice { text: Text, is_alarming: Bool }

var notices = List<Notice>()

pub fn clear_notices() { @notices.clear() }

pub fn tell(text: Str, is_alarming: Bool = false) { @notices.push(Notice { text, is_alarming }) }

pub fn text_of(file: File) -> Text {
  await Files.read_text(file) else fail Unreadable {
    reason: "It isn't UTF-8 text. Save it from your spreadsheet as “CSV UTF-8”.",
  }
}

fn read_file(file: File, earlier: [Loaded]) -> Loaded {
  loaded = sheets.read(await text_of(file))
  if earlier.any(other => other.sheet == loaded.sheet) {
    fail Unreadable { reason: "Another of these files has the {loaded.sheet.name}." }
  }

  loaded
}

// The files that can be read are loaded as one step, which Undo takes back.
pub action load_files(files: List<File>) {
  queue if running

  clear_notices()
  var good = List<Loaded>()
  for file in files {
    loaded = await read_file(file, good) catch problem {
      tell("{Files.name(file)} wasn't loaded. {problem.reason}", is_alarming: true)
      continue
    }

    report(Files.name(file), loaded)
    good.push(loaded)
  }

  decided = copy desk.today.decisions.values()
  desk.make(:load_files(good))
  if desk.today.decisions.values() != decided {
    tell("Your decisions about the old sheets were cleared. Undo brings both back.")
  }
}

// Call this before the sheet is put in.
pub fn report(source: Str, loaded: Loaded) {
  count = loaded.sheet.rows(loaded.records).size
  tell("Loaded {count.with_noun("row", "rows")} of {loaded.sheet.name} from {source}.")
  for remark in loaded.remarks { tell(remark) }

  // The old label may be one that the manager corrected here, which her file doesn't know of.
  if desk.today.is_sample { return }
  for label in desk.today.records.lost_from_labels(loaded.records.ingredients) {
    lost = phrases.concerns_text(label.concerns)
    tell("The label of {label.name} no longer has {lost}. Undo brings the old sheet back.")
  }
}

// Changes what food is on the line, and names each dish that gets a new warning.
pub fn make_and_warn(change: Change) {
  before = copy desk.check
  desk.make(change)
  for warning in phrases.new_warnings(before, desk.check) { tell(warning, is_alarming: true) }
}

pub view Notices() {
  if not @notices.is_empty() {
    <div
      class="prompt"
      role="status"
      data-status={if @notices.any(it => it.is_alarming) { "wrong" } else { "printed" }}
    >
      <ul class="notices">
        for at, notice in @notices key at { <li>{notice.text}</li> }
      </ul>
      <button class="small" on.click={clear_notices()}>"Dismiss"</button>
    </div>
  }
}
