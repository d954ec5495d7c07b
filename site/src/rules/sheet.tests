import ./helpers { row_of, sheet_of }
import ./numbers { read_amount }

test "regions and bands always have names that tell them apart" {
  var sheet = sheet_of(["0–64", " "])
  sheet.rename(:first, " ")
  expect (sheet.name(:first), sheet.name(:second)) == ("Region A", "South")
  sheet.rename(:first, "South ")
  expect (sheet.name(:first), sheet.name(:second)) == ("South (A)", "South (B)")
  expect (sheet.label(0), sheet.label(1)) == ("0–64", "Band 2")
}

test "a row is used once it has a figure in a column that shows" {
  lines = ["0–14", "15–64||7", "65+|||||20"]
  expect sheet_of(lines).used_rows() == [1]
  expect sheet_of(lines, reference: :custom).used_rows() == [1, 2]
}

test "merging adds up each column" {
  var sheet = sheet_of(["0–64|1|1|1|1", "65–79|900|20|300|4|1.5", "80+|200|50|0|0|2"])
  sheet.merge(1)
  expect sheet.rows == [row_of("0–64|1|1|1|1"), row_of("65+|1,100|70|300|4|3.5")]
}

test "rows aren't merged if a count is missing, or if there's no neighbor" {
  before = sheet_of(["0–64|900|20|300|4", "65+|200||0|0"])
  var sheet = copy before
  upper = each(-1, 0, 1)
  sheet.merge(upper)
  expect not sheet.can_merge(upper) and sheet == before
}

test "a blank in any column of either row is never merged as a zero" {
  var sheet = sheet_of(["0–64|900|20|300|4|1", "65+|200|50|10|2|3"], reference: :custom)
  column = Column.all[each(1..6)]
  (blank_row, unfinished) = each((0, "? + 3"), (1, "1 + ?"))
  sheet.rows[blank_row].cell(column) = ""
  expect sheet.can_merge(0) == (column == :weight)
  sheet.merge(0)
  expect sheet.rows.any(row => row.cell(column) == if column == :weight { unfinished } else { "" })
}

test "a reference that was never filled in stays blank in a merge" {
  var sheet = sheet_of(["0–64|900|20|300|4", "65+|200|50|10|2"])
  sheet.merge(0)
  expect sheet.rows == [row_of("0+|1,100|70|310|6")]
}

test "a reference's figures that can't be added are both kept, and don't read as a sum" {
  (sound, unsound) = (each("1.5", "500", "x"), each("", " ", "5,00", "n/a"))
  (upper, lower) = each((sound, unsound), (unsound, sound))
  var sheet = sheet_of(["0–64|900|20|300|4|{upper}", "65+|200|50|10|2|{lower}"])
  sheet.merge(0)
  [merged] = sheet.rows else panic("the rows were merged")
  expect merged.weight.contains(upper) and merged.weight.contains(lower)
  expect read_amount(merged.weight) is none
}

test "a sheet keeps from 1 to 24 rows" {
  var sheet = sheet_of(["0+"])
  sheet.remove_row(0)
  expect sheet.rows.size == 1
  for _ in 0..30 { sheet.insert_row(0) }
  expect sheet.rows.size == 24
}
