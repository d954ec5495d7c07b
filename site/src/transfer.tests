import test_tabs { css, open_tab }

with test_tabs

test "a table is pasted without its headings, and its row of totals is caught" {
  tab = open_tab("/")
  tab.click("Start blank")
  tab.paste(
    "Age band, 0–14",
    "Age\tPeople\tAdmissions\tPeople\tAdmissions\r\n0-64\t800\t40\t4,000\t240\r\n"
      + "65+\t200\t40\t6,000\t1,260\r\nTotal\t1,000\t80\t10,000\t1,500\r\n",
  )
  expect tab.is_visible("Pasted 3 rows.")
  expect tab.is_visible("Age band, Total: remove this row, or everyone would be counted twice.")
  tab.click("Change band Total")
  tab.click("Remove")
  expect tab.texts(css(".region dd")) == ["80.0", "110.0", "150.0", "120.0"]
}

test "a paste says what it left, is one step to undo, and is refused if it doesn't fit" {
  tab = open_tab("/")
  tab.paste("Millbrook people, 15–44", "10\t1\n20\t2")
  expect tab.is_visible("Pasted 2 rows, and kept 2 rows below.")
  expect tab.value("Millbrook admissions, 45–64") == "2"
  tab.click("Undo")
  tab.paste("Millbrook admissions, 15–44", "10\t1")
  expect tab.has_text(css(".toast[data-kind=error]"), "more columns") and tab.is_disabled("Undo")
}
