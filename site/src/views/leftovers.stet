// The batches that were kept from earlier services.
import extra/data_table
import ../desk
import ./pan_rows { pan_columns, row_of }

pub view Leftovers() {
  live leftovers = desk.today.records.leftovers
  live table =
    data_table.table(@leftovers.map(it => row_of(it.pan())), row => row.id, pan_columns())

  <section class="panel stack leftovers">
    <h2 class="eyebrow">"Leftovers"</h2>
    <p class="muted">
      "Each keeps all that was in it at closing, and has whatever the labels have added since. "
      "A row names one by its number."
    </p>
    <data_table.Table table={@table} label="Leftovers"/>
    <data_table.Footer table={@table}/>
  </section>
}
