// These tests give the page figures and steps that nobody chose.
import test_tabs { css, open_tab }
import ./rules/helpers { extract_csv }
import ./rules/sheet { Row, Sheet }
import ./steps { choose_file, open_with }

with test_tabs

type Pick = Int where 0 <= it < 6
type Picks = (Pick, Pick, Pick, Pick)

const counts: List<Int> = [0, 1, 7, 5000, 999_999_999_998, 999_999_999_999]

fn row_from(picks: Picks) -> Row {
  Row {
    first_people: "{counts[picks.0]}",
    first_admissions: if picks.0 == 0 { "0" } else { "{counts[picks.1]}" },
    second_people: "{counts[picks.2]}",
    second_admissions: if picks.2 == 0 { "0" } else { "{counts[picks.3]}" },
  }
}

test "extreme figures are drawn, and just the empty bands are unknown" (young: Picks, old: Picks) {
  set_time_limit(120s)
  tab = open_with(Sheet { rows: [row_from(young), row_from(old)] })
  if young.0 + old.0 == 0 or young.2 + old.2 == 0 {
    expect tab.has_text(css(".blocked"), "has no people, so all of its rates are unknown.")
    return
  }

  rates = tab.texts(css(".working td:nth-child(5), .working td:nth-child(6)"))
  expect rates.map(rate => rate == "unknown")
    == [young.0, young.2, old.0, old.2].map(pick => pick == 0)
  expect tab.count(css(".plot")) == 2 and tab.count(css(".bridge .total")) == 2
  if tab.is_visible("Show every step") {
    tab.click("Show every step")
    expect tab.count(css(".bridge .total")) == 4
  }
}

test "the largest sheet is split exactly" {
  set_time_limit(120s)
  tab = open_tab("/")

  // Every rate is a third in one region and a seventh in the other, so age can't matter.
  lines = List.filled_by(24, index => {
    (first, second) =
      (333_333_333_333 - index * 7_654_321_987, 99_999_999_977 + index * 123_456_789)
    "Group {index}\t{first * 3}\t{first}\t{second * 7}\t{second}"
  })

  tab.paste("Age band, 0–14", lines.join("\n"))
  expect tab.texts(css(".finding h2")) == ["Age mix explains none of it"]
  expect tab.texts(css(".parts dd")) == ["0.0", "+190.5"]
  expect tab.is_disabled("24 bands at most")

  tab.type("Reference population", "Your own reference")
  tab.paste("Reference, Group 0", "999999999999.999999\n".repeat(24))
  expect tab.texts(css(".finding p"))[0].ends_with("ages accounts for 0.0 of the gap.")
}

test "random steps never break the page" {
  set_time_limit(120s)
  tab = open_tab("/")
  tab.click(each("A reversal", "An empty band", "Start blank"))
  tab.run_random_steps(40)
}

test "the largest table keeps its reference when it's pasted backward, and each stray row is named" {
  set_time_limit(120s)
  tab = open_tab("/")
  tab.type("Reference population", "Your own reference")
  labels: List<Text> = ["0+"] + List.filled_by(23, index => "Group {index}")
  lines = labels.map(label => "{label}{"\t999999999999".repeat(4)}")
  tab.paste("Age band, 0–14", List.filled_by(24, i => "{lines[i]}\t{i + 1}").join("\n"))
  tab.paste("Age band, 0+", lines.reversed().join("\n"))
  for index, label in labels { expect tab.value("Reference, {label}") == "{index + 1}" }
  names = labels[1..].reversed().join("”, “")
  expect tab.texts(css(".caution")) == [
    "“{names}” were counted as age bands, though their labels don’t read as ages. "
      + "Remove any that’s a total or a heading.",
  ]
}

test "the largest extract is ranked, typed in, downloaded and opened again" {
  set_time_limit(120s)
  tab = open_tab("/")

  // Each region has one rate in every band, and two regions share each rate.
  lines = List.filled_by(60 * 24, i => {
    (region, band, thousands) = (i / 24, i % 24, 10_000_019 + i * 3_571)
    "Area {region},{band},{thousands * 1000},{thousands * (region / 2 + 1)}"
  })

  tab.paste("Age band, 0–14", "Area,Age,People,Admissions\n{lines.join("\n")}")
  tab.type("Region B", "All the others")
  expect tab.texts(css(".standings td:nth-child(3)")) == List.filled_by(60, i => "{30 - i / 2}.0")
  expect tab.texts(css(".standings td:nth-child(5)")) == List.filled_by(60, i => "{i / 2 * 2 + 1}")
  tab.type("Area 0 admissions, 23", "999,999,999,999")
  names = tab.texts(css(".standings td:nth-child(1)"))
  expect names[..3] == ["Area 0", "Area 58", "Area 59"]

  tab.click("Download CSV")
  elsewhere = open_tab("/", browser: "laptop")
  choose_file(elsewhere, tab.downloads()[0].text())
  expect elsewhere.texts(css(".standings td:nth-child(1)")) == names
}

test "random steps never break an extract" {
  set_time_limit(120s)
  tab = open_tab("/")
  tab.paste("Age band, 0–14", extract_csv)
  tab.run_random_steps(40)
}
