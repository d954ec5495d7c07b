// These tests bring in the same table as a file and as a paste, where the two differ.
import test_tabs { BrowserTab, css, wait }
import ./rules/helpers { small_sheet }
import ./steps { choose_file, expect_refusal, open_with, paste_table }

with test_tabs

const first_label = "Age band, 0-64"
const leeds_and_york = "Age,Leeds people,Leeds admissions,York people,York admissions"
const not_a_sheet = "That file wasn’t opened. It has to be a UTF-8 CSV"

// What's in the entry table, with commas between a row's cells.
fn rows_shown(tab: BrowserTab) -> List<Text> {
  List.filled_by(tab.count(css(".entries tbody tr")), row => {
    cells = List.filled_by(5, column => {
      tab.value(css(".entries tbody tr:nth-child({row + 1}) td:nth-child({column + 1}) input"))
    })

    cells.join(",")
  })
}

fn names_shown(tab: BrowserTab) -> List<Text> { [tab.value("Region A"), tab.value("Region B")] }

fn expect_unchanged(tab: BrowserTab) {
  expect names_shown(tab) == ["North", "South"]
  expect rows_shown(tab) == ["0-64,7000,420,9000,720", "65+,3000,750,1000,300"]
}

test "a blank line is skipped in a file, and is an empty row in a paste" {
  (young, old) = ("0-64,9000,900,7000,420", "65+,1000,400,3000,750")
  table = "{leeds_and_york}\n{young}\n\n{old}"
  tab = open_with(small_sheet())
  if each(true, false) {
    choose_file(tab, table)
    tab.click("Replace")
    expect rows_shown(tab) == [young, old]
  } else {
    paste_table(tab, first_label, table)
    expect rows_shown(tab) == [young, ",,,,", old] and tab.is_visible("Pasted 3 rows.")
  }

  expect tab.texts(css(".finding p")) == [
    "Leeds has 13.0 more admissions per 1,000 people than York. "
      + "Give both the same age mix, and Leeds has 62.0 more.",
  ]
}

test "a file of just headings names the regions, and has one empty row" {
  tab = open_with(small_sheet())
  choose_file(tab, leeds_and_york)
  tab.click("Replace")
  expect names_shown(tab) == ["Leeds", "York"] and rows_shown(tab) == [",,,,"]
  expect tab.texts(css(".blocked h2")) == ["Ready for your figures"]
}

test "a paste of just headings overwrites a row, as any other text would" {
  tab = open_with(small_sheet())
  paste_table(tab, first_label, leeds_and_york)
  expect names_shown(tab) == ["North", "South"]
  expect rows_shown(tab) == [leeds_and_york, "65+,3000,750,1000,300"]
  expect tab.is_visible("Pasted 1 row, and kept 1 row below.")
  expect tab.texts(css(".blocked li"))
    == ["North people", "North admissions", "South people", "South admissions"].map(
      column => "{column}, Age: enter a whole number of up to 12 digits, such as 12,500."
    )
}

test "a title with no headings refuses a file, and is a row with no figures in a paste" {
  (young, old) = ("0-64,9000,900,7000,420", "65+,1000,400,3000,750")
  table = "Admissions in 2026\n{young}\n{old}"
  tab = open_with(small_sheet())
  choose_file(tab, table)
  expect_refusal(tab, not_a_sheet)
  expect_unchanged(tab)

  paste_table(tab, first_label, table)
  expect rows_shown(tab) == ["Admissions in 2026,,,,", young, old]
  expect tab.has_text(
    css(".finding p"),
    "North has 13.0 more admissions per 1,000 people than South",
  )
}

test "25 bands are refused, and only a paste's notice says that there are too many" {
  table = List.filled_by(25, age => "{age},100,5,200,8").join("\n")
  tab = open_with(small_sheet())
  if each(true, false) {
    choose_file(tab, table)
    expect_refusal(tab, not_a_sheet)
  } else {
    paste_table(tab, first_label, table)
    expect_refusal(
      tab,
      "That would make more bands than the table holds. Group the ages more widely.",
    )
  }

  expect_unchanged(tab)
}

test "a notice that a paste doesn't fit goes after 5 seconds, and one with advice after 15" {
  (table, seconds) = each(("1,2,3,4,5,6", 5), ("Age,Admissions\n0-64,1", 15))
  tab = open_with(small_sheet())
  paste_table(tab, first_label, table)
  wait(1s * (seconds - 1))
  expect tab.count(css(".toast[data-kind=error]")) == 1
  wait(2s)
  expect tab.count(css(".toast")) == 0
}
