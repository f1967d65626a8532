// The day's work, which is saved in the browser. Every change to it goes through `make`.
import storage
import extra/undo
import ./rules/changes { Change }
import ./rules/day { Day }
import ./sample/sample

var history = undo.History<Day>.new(max_steps: 100)

// Undo would erase another tab's work, so it starts over when that arrives.
live store = storage.slot("day", sample_day(), on.outside_change: @history.clear())

pub live today = @store.value
pub live check = @today.check()
pub live is_unreadable = @store.is_unreadable
pub live can_undo = @history.can_undo()
pub live can_redo = @history.can_redo()

pub fn sample_day() -> Day { Day { records: sample.records(), is_sample: true } }

pub fn make(change: Change) {
  before = @store.change(day => {
    earlier = copy day
    change.apply(edit day)
    earlier
  })

  if before != @today { @history.record(before) }
}

pub fn undo_change() {
  var day = copy @today
  if @history.undo(edit day) { @store.set(day) }
}

pub fn redo_change() {
  var day = copy @today
  if @history.redo(edit day) { @store.set(day) }
}
