import test_tabs { css, open_tab }

with test_tabs

test "the page opens on a reversal, and points it out" {
  tab = open_tab("/")
  expect tab.texts(css(".finding h2")) == ["The order reverses"]
  expect tab.texts(css(".finding p")) == [
    "Seacliff has 30.0 more admissions per 1,000 people than Millbrook. "
      + "Give both the same age mix, and Seacliff has 27.9 fewer.",
  ]
  expect tab.texts(css(".region h3")) == ["Seacliff", "Millbrook"]
  expect tab.texts(css(".region dd")) == ["155.3", "128.9", "125.3", "156.8"]
}

test "each example shows what its name says" {
  tab = open_tab("/")
  tab.click("Just older")
  expect tab.texts(css(".finding h2")) == ["It’s all age mix"]
  tab.click("Actually sicker")
  expect tab.texts(css(".finding h2")) == ["It’s mostly higher rates"]
  tab.click("An empty band")
  expect tab.texts(css(".finding h2")) == ["This gap can’t be split yet"]
  expect tab.texts(css(".region dd")) == ["155.3", "119.3", "96.1", "unknown"]
  expect tab.texts(css(".examples [aria-pressed=true]")) == ["An empty band"]
}
