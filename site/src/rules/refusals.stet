// Why a paste or a file wasn't taken, and the notice that says so. A refusal changes nothing.
import ./regions { Quantity }
import ./sheet { max_rows }
import ./wording { possessive }

pub type Refusal =
  // The text isn't a table or an extract that can be read.
  | not_a_sheet
  | run_on_cell(line: Int)
  | bad_extract(faults: List<Text>)
  // A heading doesn't suit its column.
  | misplaced_heading(heading: Text, falls_on: Quantity)
  | not_a_reference(heading: Text)
  | crossed_heading(heading: Text, falls_on: Text)
  // The cells don't fit where they were put.
  | too_long
  | too_wide
  | relabels
  | over_sum

pub fn Refusal.message(self) -> Text {
  match self {
    :not_a_sheet =>
      "That file wasn’t opened. It has to be a UTF-8 CSV with up to {max_rows} bands, and "
        + "the table’s columns: ages, then each region’s people and admissions. Or it can be an "
        + "extract of up to 1 MB, headed Region, Age, People and Admissions."
    :run_on_cell(line) =>
      "Line {line} has a quoted cell that runs on over other lines, so nothing was changed. "
        + "Check its quotation marks."
    :bad_extract(faults) => "That extract wasn’t opened. {faults.join(" ")}"
    :misplaced_heading(heading, falls_on) =>
      "The heading “{heading}” falls on a column for {falls_on.name}, so nothing was changed. "
        + "The order has to be: ages, Region A people, Region A admissions, Region B people, "
        + "Region B admissions."
    :not_a_reference(heading) => {
      fault: Text = if heading.is_empty() { "has no heading" } else { "is headed “{heading}”" }
      "The sixth column {fault}, so nothing was changed. "
        + "Remove that column, or head it “Reference” if it’s your reference population."
    }
    :crossed_heading(heading, falls_on) =>
      "The heading “{heading}” falls on {possessive(falls_on)} column, so nothing was changed. "
        + "Each region’s counts have to go under its own name."
    :too_long => "That would make more bands than the table holds. Group the ages more widely."
    :too_wide => "That has more columns than there’s room for, from this cell to the right."
    :relabels => "That would change a band’s label, and the other regions’ counts are under it, "
      + "so nothing was changed."
    :over_sum => "“All the others” is a sum, which can’t be edited, so nothing was changed."
  }
}

// Whether the cells were read, and just don't fit where they were put.
pub fn Refusal.is_about_fit(self) -> Bool { self is :too_long | :too_wide | :relabels | :over_sum }
