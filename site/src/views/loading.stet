// Reading the files that the manager chooses or drops.
import ../desk
import ../rules/phrases
import ../rules/sheets { Loaded, Unreadable }
import ./notices

pub fn text_of(file: File) -> Text {
  await Files.read_text(file) else fail Unreadable {
    reason: "It isn't UTF-8 text. Save it from your spreadsheet as “CSV UTF-8”.",
  }
}

fn read_file(file: File, earlier: [Loaded]) -> Loaded {
  loaded = sheets.read(await text_of(file))
  if earlier.any(other => other.sheet == loaded.sheet) {
    fail Unreadable { reason: "Another of these files has the {loaded.sheet.name}." }
  }

  loaded
}

// The files that can be read are loaded as one step, which Undo takes back.
pub action load_files(files: List<File>) {
  queue if running

  notices.clear()
  var good = List<Loaded>()
  for file in files {
    loaded = await read_file(file, good) catch problem {
      notices.tell("{Files.name(file)} wasn't loaded. {problem.reason}", is_alarming: true)
      continue
    }

    report(Files.name(file), loaded)
    good.push(loaded)
  }

  decided = copy desk.today.decisions.values()
  desk.make(:load_files(good))
  if desk.today.decisions.values() != decided {
    notices.tell("Your decisions about the old sheets were cleared. Undo brings both back.")
  }
}

// Call this before the sheet is put in.
pub fn report(source: Str, loaded: Loaded) {
  count = loaded.sheet.rows(loaded.records).size
  notices.tell("Loaded {count.with_noun("row", "rows")} of {loaded.sheet.name} from {source}.")
  for remark in loaded.remarks { notices.tell(remark) }

  // The old label may be one that the manager corrected here, which her file doesn't know of.
  if desk.today.is_sample { return }
  for label in desk.today.records.lost_from_labels(loaded.records.ingredients) {
    lost = phrases.concerns_text(label.concerns)
    notices.tell("The label of {label.name} no longer has {lost}. Undo brings the old sheet back.")
  }
}
