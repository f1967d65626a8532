// The batches on hand, as the rows of a table.
import fields
import extra/data_table
import ../desk
import ../rules/phrases
import ../rules/records { Pan, Tag }

pub data PanRow { id: Text, batch: Text, recipe: Text, service: Text, contents: Text }

pub PanRow is fields.Fields

pub fn pan_columns() -> List<data_table.Column> {
  [
    data_table.column("batch", "Batch"),
    data_table.column("recipe", "Recipe"),
    data_table.column("service", "From"),
    data_table.column("contents", "What's in it"),
  ]
}

pub fn row_id(tag: Tag) -> Text { "{tag.origin?.place else -1}\n{tag.text()}" }

pub fn row_of(pan: Pan) -> PanRow {
  PanRow {
    id: row_id(pan.tag()),
    batch: pan.batch.number,
    recipe: pan.batch.recipe,
    service: pan.origin?.service else "This service",
    contents: phrases.contents_text(desk.check.kitchen.findings([pan.tag().id()])),
  }
}
