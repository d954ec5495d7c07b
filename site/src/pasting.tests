// These tests paste cells, and see what was replaced and what was kept.
import test_tabs { css, open_tab }
import ./rules/helpers { north_and_south, reversal_csv }
import ./steps { bring_in, start_from_table }

with test_tabs

test "a table is pasted without its headings, and its row of totals is caught" {
  tab = open_tab("/")
  tab.click("Start blank")
  tab.paste(
    "Age band, 0–14",
    "Age\tPeople\tAdmissions\tPeople\tAdmissions\r\n0-64\t800\t40\t4,000\t240\r\n"
      + "65+\t200\t40\t6,000\t1,260\r\nTotal\t1,000\t80\t10,000\t1,500\r\n",
  )
  expect tab.is_visible("Pasted 3 rows, and removed 2 other rows.")
  expect tab.is_visible("Age band, Total: remove this row, or everyone would be counted twice.")
  tab.click("Change band Total")
  tab.click("Remove")
  expect tab.texts(css(".region dd")) == ["80.0", "110.0", "150.0", "120.0"]
}

test "a pasted row of totals holds up the results, whatever it's called" {
  (label, name) =
    each(("Grand Total", "Grand Total"), ("All", "All"), ("Total:", "Total:"), ("", "Band 6"))
  tab = start_from_table("{reversal_csv}\n{label},200000,31060,500000,62650")
  expect tab.texts(css(".finding h2")) == []
  expect tab.has_text(css(".blocked li"), "Age band, {name}: ")
  expect tab.attribute("Age band, {name}", "aria-invalid") == "true"
  tab.click("Change band {name}")
  tab.click("Remove")
  expect tab.texts(css(".finding h2, .parts dd")) == ["The order reverses", "+57.9", "−27.9"]
}

test "a paste says what it left, is one step to undo, and is refused if it doesn't fit" {
  tab = open_tab("/")
  tab.paste("Millbrook people, 15–44", "10\t1\n20\t2")
  expect tab.is_visible("Pasted 2 rows, and kept 2 rows below.")
  expect tab.value("Millbrook admissions, 45–64") == "2"
  tab.click("Undo")
  tab.paste("Millbrook admissions, 15–44", "10\t1")
  expect tab.has_text(css(".toast[data-kind=error]"), "more columns") and tab.is_disabled("Undo")
}

test "a pasted table replaces the old one, and one Undo brings that back" {
  tab = open_tab("/")
  bring_in(tab, :cells, "{north_and_south}\n0-4,5000,600,9000,900\n5-14,12000,480,15000,450")
  expect tab.texts(css(".finding h2, .parts dd")) == ["Age mix hides a wider gap", "−6.1", "+13.3"]
  expect tab.has_text(
    css(".finding p"),
    "North has 7.3 more admissions per 1,000 people than South",
  )
  expect tab.count(css(".entries tbody tr")) == 2
  expect tab.is_visible("Pasted 2 rows, and removed 3 other rows.")
  tab.click("Undo")
  expect tab.texts(css(".region h3, .parts dd")) == ["Seacliff", "Millbrook", "+57.9", "−27.9"]
  expect tab.count(css(".entries tbody tr")) == 5 and tab.is_disabled("Undo")
}

test "one whole row, or rows without their labels, keep the rows around them" {
  tab = open_tab("/")
  bring_in(tab, :cells, each("", "{north_and_south}\n") + "0-14,24000,1680,100000,7200")
  expect tab.texts(css(".finding h2, .parts h3, .parts dd"))
    == ["The order reverses", "The gap of 31.2", "+57.5", "−26.3"]
  expect tab.is_visible("Pasted 1 row, and kept 4 rows below.")
  tab.paste("Seacliff people, 0-14", "5000\t600\t9000\t900\n12000\t480\t15000\t450")
  expect tab.value("Seacliff people, 15–44") == "12000"
  expect tab.count(css(".entries tbody tr")) == 5
}

test "her own reference follows its bands through a paste, even while it's hidden" {
  tab = open_tab("/")
  tab.type("Reference population", "Your own reference")
  tab.paste("Reference, 0–14", "16000\n38000\n26500\n14500\n5000")
  expect tab.texts(css(".parts dd")) == ["+56.3", "−26.3"]
  tab.type("Reference population", "Average of the two age mixes")
  bring_in(tab, :cells, reversal_csv.replace("–", "-").lines().reversed().join("\n"))
  expect tab.value("Reference population") == "average"
  tab.type("Reference population", "Your own reference")
  expect tab.texts(css(".results:not([inert]) .parts dd")) == ["+56.3", "−26.3"]
  expect tab.value("Reference, 80+") == "5000"

  // These bands are new, so the results wait for their figures.
  tab.paste("Age band, 80+", "0-64\t7000\t560\t8000\t480\n65+\t3000\t750\t2000\t600")
  expect tab.value("Reference, 0-64") == "" and tab.value("Reference, 65+") == ""
  expect tab.texts(css(".blocked li")) == [
    "Reference, 0-64: enter a number, or 0 for none.",
    "Reference, 65+: enter a number, or 0 for none.",
  ]
}
