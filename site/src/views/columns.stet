// The kind of column that the tables of results share.
import extra/data_table

pub fn figure(field: Str, label: Str) -> data_table.Column {
  data_table.column(field, label, sortable: false, numeric: true)
}
