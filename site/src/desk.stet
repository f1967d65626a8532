// The day's work, which is saved in the browser. Every change to it goes through `change`.
import storage
import ./rules/day { Day }
import ./sample/sample

live store = storage.slot("day", sample_day())

pub live today = @store.value
pub live check = @today.check()

pub fn sample_day() -> Day { Day { records: sample.records(), is_sample: true } }

pub fn change(make_change: pure fn(edit Day)) { @store.change(day => make_change(edit day)) }
