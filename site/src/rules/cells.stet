// Where a line of cells falls among the sheet's columns, when its first cell is put in `left`.
import ./sheet { Column }

// A whole row reaches from the label to the last count. A reference figure may follow it.
pub const whole_row_size = 5

pub const count_columns: List<Column> = [
  :first_people, :first_admissions, :second_people, :second_admissions,
]

pub fn cell_over(column: Column, left: Column, cells: [Text]) -> Text? {
  cells.get(Int(column) - Int(left))
}

pub fn counts_in(left: Column, cells: [Text]) -> List<Text> {
  count_columns.filter_map(column => cell_over(column, left, cells))
}

// Whether any of these lines, which begin at the label, goes on past the last count.
pub fn has_sixth_column(block: [List<Text>]) -> Bool {
  block.any(cells => cells.size > whole_row_size)
}
