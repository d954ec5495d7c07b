// Steps that several files of page tests share.
import json
import test_tabs { BrowserTab, css, open_blank_tab }
import ./rules/sheet { Sheet }

pub fn open_with(sheet: Sheet) -> BrowserTab {
  tab = open_blank_tab()
  tab.store(:local, "sheet", json.encode(sheet))
  tab.visit("/")
  tab
}

pub fn paste_table(tab: BrowserTab, field: Str, csv: Str) {
  tab.paste(field, csv.replace(",", "\t"))
}

pub fn choose_file(tab: BrowserTab, csv: Str) {
  tab.add_file("figures.csv", "text/csv", csv.bytes)
  tab.type(css("input[type=file]"), "figures.csv")
}

pub fn expect_refusal(tab: BrowserTab, notice: Str) {
  expect tab.has_text(css(".toast[data-kind=error]"), notice)
  expect tab.is_disabled("Undo") and tab.count(css("dialog[open]")) == 0
}
