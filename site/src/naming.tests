// These tests bring in tables whose headings name regions.
import test_tabs { BrowserTab, css }
import ./steps { choose_file, expect_refusal, open_with, paste_table }
import ./rules/helpers { four_regions, small_sheet }

with test_tabs

const south_first = "South people,South admissions,North people,North admissions"

fn expect_south_is_higher(tab: BrowserTab) {
  expect tab.value("Region A") == "South" and tab.value("Region B") == "North"
  expect tab.count(css(".entries tbody tr")) == 2 and tab.value("South people, 0-64") == "9000"
  expect tab.texts(css(".finding p"))[0].starts_with(
    "South has 13.0 more admissions per 1,000 people than North. "
      + "Give both the same age mix, and South has 62.0 more."
  )
}

test "headings under a title or an empty row name the regions, and one Undo takes it all back" {
  above = each("Admissions in 2026,,,,", ",,,,", "", "Admissions in 2026\n\n2026,,,,")
  table = "{above}\nAge,{south_first}\n0-64,9000,900,7000,420\n65+,1000,400,3000,750"
  tab = open_with(small_sheet())
  if each(true, false) {
    paste_table(tab, "Age band, 0-64", table)
  } else {
    choose_file(tab, table)
    tab.click("Replace")
  }

  expect_south_is_higher(tab)
  tab.click("Undo")
  expect tab.value("Region A") == "North" and tab.value("South admissions, 0-64") == "720"
  expect tab.is_disabled("Undo")
}

test "headings name the regions without the labels, with or without a reference or a title" {
  table = each(
    "{south_first},Reference\n9000,900,7000,420,80\n1000,400,3000,750,20",
    "{south_first}\n9000,900,7000,420\n1000,400,3000,750",
  )
  tab = open_with(small_sheet())
  paste_table(tab, "North people, 0-64", each("", "Admissions in 2026,,,\n") + table)
  expect_south_is_higher(tab)
  expect tab.is_visible("Pasted 2 rows.") and tab.value("Reference population") == "average"
}

test "a paste that keeps some figures is refused if a heading falls on another region's column" {
  tab = open_with(small_sheet())
  paste_table(tab, "Age band, 65+", "Age,{south_first}\n65+,1000,400,3000,750")
  expect_refusal(tab, "“South people” falls on North’s column")

  headings = "Age,North people,North admissions,South people,South admissions"
  paste_table(tab, "Age band, 65+", "{headings}\n65+,3000,750,1000,400")
  expect tab.texts(css(".finding h2")) == ["The order reverses"]
  expect tab.texts(css(".finding p"))[0].starts_with(
    "North has 5.0 more admissions per 1,000 people than South. "
      + "Give both the same age mix, and North has 46.0 fewer."
  )
}

test "that goes for a region of an extract that isn't shown, whatever the capitals" {
  tab = open_with(four_regions())
  headings = "Age,North people,North admissions,EAST people,EAST admissions"
  paste_table(tab, "Age band, 65+", "{headings}\n65+,1000,400,3000,750")
  expect_refusal(tab, "“EAST people” falls on South’s column")
}
