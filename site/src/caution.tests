// These tests read the caution about rows that aren't labeled with ages.
import test_tabs { css, open_tab }
import ./rules/helpers { north_and_south, reversal_csv }
import ./steps { bring_in }

with test_tabs

test "a rounded total is named beside the headline and in the copy, and so is the reversal" {
  tab = open_tab("/")
  tab.click("Add a band")
  tab.paste("Age band, Band 6", "All persons\t200000\t31065\t500000\t62650")
  expect tab.texts(css(".finding h2, .parts dd"))
    == ["No clear gap after adjustment", "+28.9", "+1.1"]
  caution = "“All persons” was counted as an age band, though its label doesn’t read as ages. "
    + "If it’s a total or a heading, remove it."
  warning = "The choice of reference matters here. The order reverses with: Seacliff’s population."
  expect tab.texts(css(".summary .caution, .warning-line")) == [caution, warning]
  tab.click("Copy finding")
  copied = (tab.copied() else "").lines()
  expect copied[1] == caution and copied.last() == warning

  tab.paste("Seacliff people, All persons", "\t\t\t")
  expect tab.texts(css(".finding h2, .caution")) == ["The order reverses"]
}

test "a line of years under the headings is named, even without a label" {
  (label, name) = each(("Year", "Year"), ("", "Band 1"))
  tab = open_tab("/")
  bring_in(tab, :file, "{north_and_south}\n{label},2023,2023,2023,2023\n{reversal_csv}")
  expect tab.texts(css(".parts h3")) == ["The gap of 34.9"]
  expect tab.count(css(".caution")) == 1 and tab.has_text(css(".caution"), "“{name}” was counted")
}

test "a sheet with no ages in any label has no caution" {
  tab = open_tab("/")
  bring_in(tab, :file, "Young,400,16,800,40\nOld,600,108,200,40")
  expect tab.texts(css(".finding h2, .caution")) == ["The order reverses"]
}
