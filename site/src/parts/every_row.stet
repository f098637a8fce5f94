// The body of a table that's printed. A data table's own draws only the rows in view, and doesn't
// add the rest in time when one of the page's buttons prints it.
import fields
import extra/data_table

pub view EveryRow<T: fields.Fields + Owned + Copy>(
  table: data_table.table<T>,
  cell: view(T, Text),
) {
  for index, row in table.page key row.id {
    <data_table.TableRow table={table} index={index} row={row} cell={cell}/>
  }
}
