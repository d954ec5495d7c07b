// Pastes a block with its headings, which may name the regions.
import ./pasting { check_headings, heads_reference, one_line, paste_into, without_heading }
import ./sheet { Column, Sheet }

pub data Pasted { sheet: Sheet, row_count: Size }

pub fn paste_copied(sheet: Sheet, top: Size, left: Column, copied: [List<Text>]) -> Pasted {
  require top < sheet.rows.size

  check_headings(left, copied)
  block = without_heading(copied)
  var pasted = paste_into(sheet, top, left, block, has_reference: heads_reference(left, copied))

  // Any figures that are kept still belong to the regions that they were entered for.
  has_headings = left == :label and block.size < copied.size
  keeps_figures = pasted.used_rows().any(used => not (top <= used < top + block.size))
  if has_headings and not keeps_figures { name_regions(edit pasted, copied[0]) }
  Pasted { sheet: pasted, row_count: block.size }
}

// Takes any names that the headings give. Words over both regions, such as "Number of", aren't one.
pub fn name_regions(edit sheet: Sheet, headings: [Text]) {
  require headings.size >= 5

  (first, second) = (region_name(headings[1]), region_name(headings[3]))
  if first == second { return }
  if not first.is_empty() { sheet.rename(:first, first) }
  if not second.is_empty() { sheet.rename(:second, second) }
}

// "North people" and "North Population" give "North", and a bare "People" gives no name.
fn region_name(heading: Str) -> Text {
  line = one_line(heading)
  (name, some(word)) = line.cut_last(' ') else return ""
  if word.lower_ascii() is "people" | "population" { name } else { "" }
}
