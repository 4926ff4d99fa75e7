import fields
import extra/data_table

// Escape here clears a search or closes a filter, and mustn't drop the selection too.
pub view Toolbar<T: fields.Fields + Owned + Copy>(table: data_table.table<T>) {
  <data_table.Toolbar
    table={table}
    on.keydown={if event.key == "Escape" { event.stop_propagation() }}
  />
}
