// A data table for one part of a screen. It has no toolbar, and only has pages if it needs them.
import fields
import extra/data_table

const smallest_page = 10

pub view ShortTable<T: fields.Fields + Owned + Copy>(
  table: data_table.table<T>,
  label: Str,
  empty: Str = "",
  cell: view(T, Text),
) {
  <data_table.Table table={table} label={label} empty={empty} cell={cell}/>
  if (table.total else 0) > smallest_page { <data_table.Footer table={table} label={label}/> }
}
