// Places a block of cells in the sheet, once its headings have been dropped.
import unicode
import ./ages { read_ages }
import ./cells { cell_over, count_columns, has_sixth_column, whole_row_size }
import ./lines { one_line }
import ./refusals { Refusal }
import ./regions { Entry, Region }
import ./sheet { Column, Row, Sheet, max_rows }

// Places the block in the two regions that are shown, and looks after an extract's others. A table
// drops them, and any other paste leaves them as they were, under the same labels.
pub fn place_in_sheet(
  sheet: Sheet,
  top: Size,
  left: Column,
  block: [List<Text>],
  has_reference: Bool = false,
) -> Sheet {
  require top < sheet.rows.size

  claim if succeeds { result.shows_its_pair() }
  claim if succeeds and is_table(top, left, block) { not result.is_extract() }

  // Any other paste leaves each count of a region that isn't shown, and the label that it's under.
  claim if succeeds and not is_table(top, left, block) {
    result.regions.size == sheet.regions.size and every i, region in sheet.regions {
      sheet.pair.has(i) or every band, entry in result.regions[i].entries {
        entry == (region.entries.get(band) else Entry {})
          and (entry.is_blank() or result.rows[band].label == sheet.rows[band].label)
      }
    }
  }

  if not sheet.is_extract() {
    return place_in_pair(sheet, top, left, block, has_reference: has_reference)
  }

  pasted = place_in_pair(sheet.pair_alone(), top, left, block, has_reference: has_reference)
  if is_table(top, left, block) { return pasted }
  if block.any(
    cells => Column.all[Int(left)..Int(left) + cells.size].any(column => sheet.is_summed(column))
  ) {
    fail Refusal.over_sum
  }

  rows = under_old_labels(pasted.rows, sheet)
  blanks = List.filled(rows.size - sheet.rows.size, Entry {})
  regions = sheet.regions.map(region => Region { ..region, entries: region.entries + blanks })
  var next = Sheet { ..sheet, rows, regions }
  next.keep_pair()
  next
}

// Another spelling of the same band gives way to the old one.
fn under_old_labels(pasted: [Row], sheet: Sheet) -> List<Row> {
  require pasted.size >= sheet.rows.size
  claim if succeeds {
    result.size == pasted.size and every index, row in sheet.rows {
      is_free_to_label(sheet, index) or result[index].label == row.label
    }
  }

  var rows: List<Row> = pasted
  for index, row in sheet.rows {
    if rows[index].label == row.label or is_free_to_label(sheet, index) { continue }
    if not is_same_band(row.label, rows[index].label) { fail Refusal.relabels }
    rows[index].label = row.label
  }

  rows
}

// Such a row has no label, and no counts but those of the regions that are shown.
fn is_free_to_label(sheet: Sheet, row: Size) -> Bool {
  for index, region in sheet.regions {
    if not sheet.pair.has(index) and not region.entries[row].is_blank() { return false }
  }

  sheet.rows[row].label.is_blank()
}

// In a sheet of just two regions, overwrites the cells that the block lies over, and adds rows as
// needed. A block that's a table of its own takes the old one's place. It's all or nothing. With
// `has_reference`, the Reference column can be filled even while it's hidden.
fn place_in_pair(
  sheet: Sheet,
  top: Size,
  left: Column,
  block: [List<Text>],
  has_reference: Bool = false,
) -> Sheet {
  require top < sheet.rows.size and not sheet.is_extract()

  spec width = whole_row_size + if has_reference or sheet.reference == :custom { 1 } else { 0 }
  claim succeeds
    == (top + block.size <= 24 and every cells in block { Int(left) + cells.size <= width })
  claim if succeeds { Sheet { ..result, rows: sheet.rows } == sheet }

  // A table leaves no old row, label or count. Any other paste keeps all that it doesn't lie over.
  spec kept = if is_table(top, left, block) { 0 } else { sheet.rows.size }
  claim if succeeds { result.rows.size == max(kept, top + block.size) }
  claim if succeeds {
    every index, row in result.rows { top <= index < top + block.size or row == sheet.rows[index] }
  }

  claim if succeeds {
    every down, cells in block {
      under = if top + down < kept { sheet.rows[top + down] } else { Row {} }
      every column: Column {
        is_pasted_over(result.rows[top + down], under, column, left, cells)
          or (column == :weight and lacks_figure(cells, top, left, block))
      }
    }
  }

  // A whole row never has another band's reference figure.
  claim if succeeds {
    every down, cells in block {
      row = result.rows[top + down]
      if lacks_figure(cells, top, left, block) {
        if has_sixth_column(block) { row.weight == "" } else { has_its_own_figure(row, sheet.rows) }
      }
    }
  }

  room = if has_reference { Column.all.size } else { sheet.columns().size }
  if top + block.size > max_rows { fail Refusal.too_long }
  if block.any(cells => Int(left) + cells.size > room) { fail Refusal.too_wide }

  is_replacing = is_table(top, left, block)
  size = if is_replacing { block.size } else { max(sheet.rows.size, top + block.size) }
  rows = List.filled_by(size, index => {
    var row = if is_replacing { Row {} } else { sheet.rows.get(index) else Row {} }
    cells = block.get(index - top) else return row
    overwrite(edit row, left, cells)

    // A pasted reference may be in other units, so the old one never fills its gaps.
    if (is_replacing or is_whole(left, cells)) and cells.size <= whole_row_size {
      row.weight = if has_sixth_column(block) { "" } else { old_figure(sheet.rows, row.label) }
    }

    row
  })

  Sheet { ..sheet, rows }
}

fn overwrite(edit row: Row, left: Column, cells: [Text]) {
  require Int(left) + cells.size <= Column.all.size
  claim every column: Column { is_pasted_over(row, old row, column, left, cells) }

  for across, text in cells { row.cell(Column.all[Int(left) + across]) = one_line(text) }
}

fn old_figure(rows: [Row], label: Str) -> Text {
  [only] = rows.filter(row => is_same_band(row.label, label)) else return ""
  only.weight
}

// Whether a paste is a table of its own: two or more whole rows, put in at the first label.
fn is_table(top: Size, left: Column, block: [List<Text>]) -> Bool {
  top == 0 and block.count(cells => is_whole(left, cells) and has_figures(cells)) >= 2
}

// Whether a paste leaves no old count. In an extract, only a table does that.
pub fn replaces_every_figure(sheet: Sheet, top: Size, left: Column, block: [List<Text>]) -> Bool {
  if is_table(top, left, block) { return true }
  if sheet.is_extract() { return false }
  for index, row in sheet.rows {
    cells = block.get(index - top) else []
    for column in count_columns {
      if cell_over(column, left, cells) is none and not row.cell(column).is_blank() { return false }
    }
  }

  true
}

// A row is whole even if a cell is blank or mistyped.
fn is_whole(left: Column, cells: [Text]) -> Bool { left == :label and cells.size >= whole_row_size }

// A blank line has none, and nor has a second line of headings.
fn has_figures(cells: [Text]) -> Bool {
  cells[1..whole_row_size].any(text => text.bytes.any(byte => byte.is_digit()))
}

// A blank label says nothing about which band a row is.
fn is_same_band(a: Str, b: Str) -> Bool {
  if read_ages(a) is some(ages) { return read_ages(b) == ages }
  not unicode.trim(a).is_empty() and unicode.trim(a) == unicode.trim(b)
}

// The definitions below are for claims.

// A cell has the pasted text that lies over it, or else what was under it.
spec fn is_pasted_over(row: Row, under: Row, column: Column, left: Column, cells: [Text]) -> Bool {
  across = Int(column) - Int(left)
  row.cell(column)
    == if 0 <= across < cells.size { one_line(cells[across]) } else { under.cell(column) }
}

// A whole row, or any line of a table, that brings no reference figure with it.
spec fn lacks_figure(cells: [Text], top: Size, left: Column, block: [List<Text>]) -> Bool {
  left == :label
    and (cells.size == whole_row_size
      or (cells.size < whole_row_size and is_table(top, left, block)))
}

// The figure is that of the only old row for this band. With none or several, it's blank.
spec fn has_its_own_figure(row: Row, before: [Row]) -> Bool {
  if before.count(other => is_same_band(other.label, row.label)) != 1 { return row.weight == "" }
  any other in before {
    is_same_band(other.label, row.label) and other.weight == row.weight
  }
}
