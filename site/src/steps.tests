// Steps that the page tests share. A table is written as CSV, however it's brought in.
import json
import test_tabs { BrowserTab, css, open_blank_tab, open_tab }
import ./rules/sheet { Sheet }

// Opens the page on a sheet that was saved, so there's nothing to undo.
pub fn open_with(sheet: Sheet) -> BrowserTab {
  tab = open_blank_tab()
  tab.store(:local, "sheet", json.encode(sheet))
  tab.visit("/")
  tab
}

// Opens the page, starts blank and pastes a table.
pub fn start_from_table(csv: Str, reference: Str? = none) -> BrowserTab {
  tab = open_tab("/")
  tab.click("Start blank")
  bring_in(tab, :cells, csv)
  if reference is some(name) { tab.type("Reference population", name) }
  tab
}

// `cells` is a paste from a spreadsheet, and `text` is a paste of the file's text.
pub type Route = file | cells | text

// A paste goes into the first label. If a cell has a comma, put another mark `between` the cells.
pub fn bring_in(tab: BrowserTab, route: Route, table: Str, between: Str = ",") {
  text = table.replace(between, if route == :cells { "\t" } else { "," })
  if route == :file { choose_file(tab, text) } else { tab.paste(css("#cell-0-label"), text) }
}

pub fn paste_table(tab: BrowserTab, field: Str, csv: Str) {
  tab.paste(field, csv.replace(",", "\t"))
}

pub fn choose_file(tab: BrowserTab, csv: Str) {
  tab.add_file("figures.csv", "text/csv", csv.bytes)
  tab.type(css("input[type=file]"), "figures.csv")
}

pub fn expect_refusal(tab: BrowserTab, notice: Str) {
  expect tab.has_text(css(".toast[data-kind=error]"), notice)
  expect tab.is_disabled("Undo") and tab.count(css("dialog[open]")) == 0
}
