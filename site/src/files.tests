// These tests download an ordinary sheet, and open one.
import test_tabs { css, open_tab }
import ./steps { bring_in, choose_file }

with test_tabs

test "a download can be opened again, and a file that isn't a sheet changes nothing" {
  tab = open_tab("/")
  tab.click("Download CSV")
  text = tab.downloads()[0].text()
  expect text.lines()[1] == `0–14,"24,000","1,440","100,000","7,200"`
  tab.add_file("letter.txt", "text/plain", "Dear Ann".bytes)
  tab.click("Just older")
  tab.type(css("input[type=file]"), "letter.txt")
  expect tab.has_text(css(".toast"), "wasn’t opened") and tab.value("Region B") == "Larkfield"
  choose_file(tab, text)
  expect tab.texts(css(".region h3")) == ["Seacliff", "Millbrook"]
  expect tab.texts(css(".parts dd")) == ["+57.9", "−27.9"]
}

test "a download keeps her own reference, even while another is chosen" {
  tab = open_tab("/")
  tab.type("Reference population", "Your own reference")
  tab.paste("Reference, 0–14", "1\n2\n3\n4\n5")
  tab.type("Reference population", "Average of the two age mixes")
  tab.click("Download CSV")

  elsewhere = open_tab("/", browser: "laptop")
  bring_in(elsewhere, :file, tab.downloads()[0].text())
  expect elsewhere.texts(css(".parts dd")) == ["+57.9", "−27.9"]
  elsewhere.type("Reference population", "Your own reference")
  expect elsewhere.value("Reference, 80+") == "5"
}

test "a file with the largest sheet is opened, and one of over 100,000 bytes isn't" {
  set_time_limit(120s)
  tab = open_tab("/")
  rows = List.filled_by(24, age => "{age}{",999 999 999 999".repeat(4)}").join("\n")
  choose_file(tab, rows.pad_end(100_001))
  expect tab.has_text(css(".toast"), "wasn’t opened") and tab.is_disabled("Undo")
  bring_in(tab, :file, rows)
  expect tab.value("Region B admissions, 23") == "999 999 999 999"
}
