// Keeps a list in step with a row of checkboxes.

pub fn set_ticked<T: Equal + Copy + Owned>(edit ticked: List<T>, item: T, is_ticked: Bool) {
  ticked.retain(other => other != item)
  if is_ticked { ticked.push(item) }
}
