import test_tabs { BrowserTab, css, open_tab }
import extra/data_table/clipboard_text
import ./rules/helpers { extract_csv }
import ./steps { Route, bring_in, choose_file, expect_refusal, paste_table }

with test_tabs

fn open_extract(csv: Str = extract_csv) -> BrowserTab {
  tab = open_tab("/")
  choose_file(tab, csv)
  tab
}

const with_england = "{extract_csv}\nE,England,0-64,3200,50000\nE,England,65+,2270,10000"

fn mark(tab: BrowserTab, name: Str) {
  tab.type("Totals", name)
  tab.click(css("[role=option]", text: name))
  tab.press("escape")
}

fn without(numbers: [Int]) -> Text {
  lines = extract_csv.lines()
  List
    .filled_by(lines.size, i => i)
    .filter(i => not numbers.has(i + 1))
    .map(i => lines[i])
    .join("\n")
}

// The headline, the gap and its two parts, unless they're waiting.
fn finding(tab: BrowserTab) -> Text {
  tab.texts(css(".results:not([inert]) :is(.finding h2, .parts h3, .parts dd)")).join(" | ")
}

const as_opened = "The order reverses | The gap of 15.0 | +40.0 | −25.0"

test "an extract is opened or pasted, and compares its first two regions under all of them" {
  tab = open_tab("/")
  bring_in(tab, each(Route.file, Route.cells, Route.text), extract_csv)
  expect tab.count(css(".entries tbody tr")) == 2
    and tab.texts(css(".region h3")) == ["North", "South"]
  expect tab.value("Reference population") == "all_regions" and finding(tab) == as_opened
  expect tab.texts(css(".references tr:last-child td"))
    == ["All regions together", "+40.0", "−25.0", "The order reverses"]
}

test "a pasted extract only replaces her own figures once she agrees" {
  tab = open_tab("/")
  tab.type("Region A", "Bay")
  tab.paste("Age band, 0–14", extract_csv)
  tab.click("Cancel")
  expect tab.texts(css(".region h3")) == ["Bay", "Millbrook"]
  tab.paste("Age band, 0–14", extract_csv)
  tab.click("Replace")
  expect finding(tab) == as_opened
}

test "a missing line holds up just the results that rest on it" {
  tab = open_extract(csv: without([9]))
  expect tab.texts(css(".blocked h2, .blocked li"))
    == ["This reference can’t be used yet", "West people, 65+: enter a number, or 0 for none."]
  tab.click("Use the average age mix")
  expect finding(tab) == "The order reverses | The gap of 15.0 | +41.0 | −26.0"
  expect not tab.has_text(css(".references"), "All regions together")
}

test "a band that only other regions have isn't left out, under any reference" {
  tab = open_extract(csv: without([6, 7]))
  for name in tab.texts(css("select[aria-label='Reference population'] option")) {
    tab.type("Reference population", name)
    expect finding(tab) == "" and tab.has_text(css(".blocked"), "North people, 65+: enter")
  }
}

test "an extract that's refused says why, and leaves nothing to undo" {
  more = List.filled_by(57, i => "\nR,Region {i},65+,1,1").join("")
  (csv, fault) = each(
    ("{extract_csv}\nR1,North,65+,1,1", "Lines 6 and 10 are both for North, 65+."),
    (without([3, 4, 5, 7, 8, 9]), "It needs at least two regions."),
    (extract_csv + more, "It has more than 60 regions."),
  )
  tab = open_tab("/")
  bring_in(tab, each(Route.file, Route.cells), csv)
  expect tab.has_text(css(".toast[data-kind=error]"), "That extract wasn’t opened. {fault}")
  expect tab.value("Region A") == "Seacliff" and tab.is_disabled("Undo")
}

test "an extract of 1 MB is opened, and a larger one isn't" {
  set_time_limit(120s)
  route = each(Route.file, Route.text)
  tab = open_tab("/")
  for size in [1_048_577, 1_048_576] {
    expect tab.is_disabled("Undo")
    csv = extract_csv.replace("R4,West,65", "{"x".repeat(size - extract_csv.size)}R4,West,65")
    bring_in(tab, route, csv)
    expect tab.has_text(css(".toast[data-kind=error]"), "1 MB")
  }

  expect finding(tab) == as_opened
}

test "an extract of two regions is an ordinary sheet" {
  tab = open_extract(csv: without([4, 5, 8, 9]))
  expect tab.value("Reference population") == "average" and tab.value("Region B") == "South"
  expect finding(tab) == "The order reverses | The gap of 15.0 | +41.0 | −26.0"
  expect not tab.has_text(css(".workspace"), "All regions together") and standings(tab) == []
}

test "a pasted table drops the other regions, and one Undo brings them back for good" {
  tab = open_extract()
  tab.paste("Age band, 0-64", "80+\t1\t1\t1\t1")
  expect tab.has_text(css(".toast[data-kind=error]"), "would change a band’s label")
  expect finding(tab) == as_opened
  tab.paste("Age band, 0-64", "0-64\t7000\t420\t9000\t720\n65+\t3000\t750\t1000\t300")
  expect tab.is_visible("Pasted 2 rows, and removed 2 other regions.")
  expect tab.value("Reference population") == "pooled" and tab.value("Region A") == "North"
  tab.click("Undo")
  expect finding(tab) == as_opened
  tab.reload()
  expect standings(tab) == first_standings
  expect finding(tab) == as_opened and tab.value("Reference population") == "all_regions"
}

test "Region B can be another region, or all the others added up" {
  tab = open_extract()
  tab.type("Region B", "East")
  expect finding(tab) == "It depends on the reference | The gap of 37.0 | +20.3 | +16.7"
  expect tab.has_text(css(".finding p"), "difference in ages accounts for +17.0 of the gap.")
  tab.type("Region B", "All the others")
  for (cell, sum) in [
    ("people, 0-64", "43,000"), ("admissions, 0-64", "2,780"), ("people, 65+", "7,000"),
    ("admissions, 65+", "1,520"),
  ] {
    expect tab.value("All the others {cell}") == sum
  }

  expect tab.count(css(".entries input[readonly]")) == 4 and tab.is_disabled("Name of Region B")
  expect finding(tab) == "No clear gap after adjustment | The gap of 31.0 | +29.4 | +1.6"
  expect tab.texts(css(".warning-line"))
    == ["The choice of reference matters here. The order reverses with: WHO World Standard."]
  expect tab.is_visible("All the others’ population")
  tab.reload()
  expect tab.texts(css(".region h3")) == ["North", "All the others"]
  tab.paste("Age band, 0-64", "a\t1\t1\t1\t1\nb\t2\t2\t2\t2")
  expect tab.is_visible("Pasted 2 rows, and removed 3 other regions.")
}

test "what's typed stays with its region, as the pair is changed or swapped" {
  tab = open_extract()
  tab.type("North people, 65+", "3001")
  tab.type("Name of Region A", "Top")
  tab.type("Region A", "East")
  tab.type("East people, 65+", "4001")
  tab.type("Region B", "Top")
  tab.type("Region A", "Top")
  expect tab.value("Name of Region B") == "East"
  expect tab.value("Top people, 65+") == "3001" and tab.value("East people, 65+") == "4001"
  for _ in 0..6 { tab.click("Undo") }
  expect finding(tab) == as_opened
}

test "a total is marked on opening, and is only added up once it's unmarked" {
  tab = open_extract(csv: with_england)
  expect tab.texts(css(".totals .chip")) == ["England ×"] and finding(tab) == as_opened
  tab.type("Region B", "All the others")
  expect tab.texts(css(".parts h3")) == ["The gap of 31.0"]
  tab.click("Remove: England")
  expect tab.texts(css(".parts h3, .parts dd")) == ["The gap of 28.2", "+27.3", "+0.9"]
  mark(tab, "England")
  tab.reload()
  expect tab.texts(css(".parts h3")) == ["The gap of 31.0"]
}

test "another region's typo holds up all the others and a merge, and nothing else" {
  tab = open_extract(csv: extract_csv.replace("over,420", "over,n/a"))
  expect finding(tab) == as_opened
  tab.click("Change band 65+")
  expect tab.is_disabled("Merge with the band above")
  tab.press("escape")
  tab.type("Region B", "All the others")
  expect finding(tab) == ""
  expect tab.texts(css(".blocked li"))
    == ["West admissions, 65+: enter a whole number of up to 12 digits, such as 12,500."]
  tab.type("Region B", "West")
  expect tab.value("West admissions, 65+") == "n/a"
}

const plain_csv = """
  Region,Age,People,Admissions
  North,0-64,7000,420
  North,65+,3000,750
  South,0-64,9000,720
  South,65+,1000,300
  East,0-64,16000,800
  East,65+,4000,800
  West,0-64,18000,1260
  West,65+,2000,420
  """

test "a paste that reaches all the others is refused" {
  tab = open_extract(csv: plain_csv)
  tab.type("Region B", "All the others")
  paste_table(tab, "North admissions, 0-64", "5,1")
  expect tab.is_visible("“All the others” is a sum, which can’t be edited, so nothing was changed.")
  expect tab.texts(css(".parts h3")) == ["The gap of 31.0"]
}

test "each count that holds up all the others is named, with what's wrong and how to mend it" {
  tab = open_extract(csv: plain_csv.replace("16000", "0").replace("2000,420", "2000,"))
  tab.type("Region B", "All the others")
  expect tab.texts(css(".blocked :is(h2, li, p)")) == [
    "A little more is needed",
    "East admissions, 0-64: a band with no people can’t have admissions.",
    "West admissions, 65+: enter a number, or 0 for none.",
    "To mend a region’s counts, choose it as Region A or Region B.",
  ]
}

test "an extract's All ages heads the notice, unless the notice has no row to name" {
  tab = open_extract(csv: "{extract_csv}\nR1,North,All ages,1170,10000")
  expect tab.texts(css(".blocked h2, .blocked li"))[..2] == [
    "Some people are counted twice",
    "Age band, All ages: remove this row, or everyone would be counted twice.",
  ]
  tab.type("Region B", "All the others")
  expect tab.texts(css(".blocked h2")) == ["Some people are counted twice"]
  for name in ["South", "East", "West"] { mark(tab, name) }
  expect tab.texts(css(".blocked h2, .blocked li")) == [
    "A little more is needed",
    "Every other region is marked as a total, so there’s none to add up.",
  ]
}

test "a download restores every count and mark, and her own reference" {
  tab = open_extract(csv: with_england)
  tab.click("Remove: England")
  mark(tab, "East")
  tab.type("Reference population", "Your own reference")
  tab.paste("Reference, 0-64", "3\n1")
  before = tab.stored(:local, "sheet")
  tab.click("Download CSV")
  tab.click("Start blank")
  tab.click("Replace")
  choose_file(tab, tab.downloads()[0].text())
  expect tab.texts(css(".totals .chip")) == ["East ×"]
    and tab.value("Reference population") == "all_regions"
  tab.type("Reference population", "Your own reference")
  expect tab.value("Reference, 0-64") == "3" and tab.value("Reference, 65+") == "1"
  expect before is not none and tab.stored(:local, "sheet") == before
}

// Each line's name, raw and adjusted rates and ranks, and reversals.
fn standings(tab: BrowserTab) -> List<Text> {
  tab.texts(css(".results:not([inert]) .standings td")).chunks(6).map(cells => cells.join("|"))
}

const first_standings: List<Text> = [
  "South|102.0|116.7|2|1|1 region",
  "West|84.0|93.3|3|2|1 region",
  "North|117.0|91.7|1|3|2 regions",
  "East|80.0|75.0|4|4|none",
]

// Asks for the names on each line that has any.
fn reversals(tab: BrowserTab) -> List<Text> {
  expect tab.texts(css(".standings details p")) == []
  for line in 1..=standings(tab).size {
    summary = css(".standings tbody tr:nth-child({line}) summary")
    if tab.count(summary) > 0 { tab.click(summary) }
  }

  tab.texts(css(".standings details p"))
}

test "the table says where each region stands, and the copy says the same" {
  tab = open_extract()
  expect standings(tab) == first_standings
  expect reversals(tab) == ["North", "North", "South; West"]
  tab.click("Copy table")
  expect clipboard_text.read(tab.copied() else "").map(cells => cells.join("|")) == [
    "Region|Raw rate per 1,000|Adjusted rate per 1,000|Raw rank|Adjusted rank|Why not ranked|Reversals|Order reverses with|Reference",
    "South|102.0|116.7|2|1||1|North|All regions together",
    "West|84.0|93.3|3|2||1|North|All regions together",
    "North|117.0|91.7|1|3||2|South; West|All regions together",
    "East|80.0|75.0|4|4||0||All regions together",
  ]
}

test "the rates and ranks are lined up as figures, and the reversals as words" {
  expect open_extract().texts(css(".standings th.numeric"))
    == ["Raw rate", "Adjusted rate", "Raw rank", "Adjusted rank"]
}

test "the table follows the finding's weights, and not its pair" {
  tab = open_extract()
  tab.type("Region B", "East")
  expect standings(tab) == first_standings
  tab.type("Reference population", "North’s population")
  expect standings(tab) == [
    "South|102.0|146.0|2|1|1 region",
    "North|117.0|117.0|1|2|1 region",
    "West|84.0|112.0|3|3|none",
    "East|80.0|95.0|4|4|none",
  ]
  expect reversals(tab) == ["North", "South"]
  tab.type("Reference population", "Both regions added together")
  expect tab.has_text(css(".standings hgroup"), "Both regions added together (North and East)")
}

test "ties share a rank and don't reverse, and a hair between two rates is no tie" {
  tab = open_extract()
  tab.type("Region B", "West")
  tab.type("West admissions, 65+", "400")
  expect standings(tab) == [
    "South|102.0|116.7|2|1|1 region",
    "North|117.0|91.7|1|2|1 region",
    "West|83.0|91.7|3|2|none",
    "East|80.0|75.0|4|4|none",
  ]

  // The finding needs a second decimal to show this one.
  tab.type("West admissions, 0-64", "1261")
  expect standings(tab)[1..3]
    == ["West|83.05|91.71|3|2|1 region", "North|117.00|91.67|1|3|2 regions"]
  tab.type("Region B", "South")
  expect standings(tab)[1..3] == ["West|83.1|91.7|3|2|1 region", "North|117.0|91.7|1|3|2 regions"]
}

test "a region with an unknown adjusted rate isn't ranked, but a certain reversal is pointed out" {
  tab = open_extract(csv: "{extract_csv}\nN,Newtown,0-64,660,6000\nN,Newtown,65+,0,0")
  expect standings(tab)[2] == "North|117.0|88.8|1|3|3 regions"
  expect standings(tab)[4]
    == "Newtown Adjusted rate unknown: nobody in one of the bands|110.0|unknown|||1 region"
  expect reversals(tab) == ["North", "North", "South; West; Newtown", "North"]
}

test "a region with nobody in it comes last, and its reversals are unknown and not none" {
  tab = open_extract(csv: "{plain_csv}\nVoid,0-64,0,0\nVoid,65+,0,0")
  expect standings(tab)
    == first_standings
      + ["Void Adjusted rate unknown: nobody in one of the bands|unknown|unknown|||unknown"]
  tab.click("Copy table")
  expect clipboard_text.read(tab.copied() else "").map(cells => "{cells[0]} {cells[6]}")
    == ["Region Reversals", "South 1", "West 1", "North 2", "East 0", "Void unknown"]
}

test "a total comes last, and moves nobody's rate or rank" {
  tab = open_extract(csv: with_england)
  expect standings(tab) == [
    first_standings[0],
    "West|84.0|93.3|3|2|2 regions",
    first_standings[2],
    first_standings[3],
    "England Marked as a total|91.2|91.2|||1 region",
  ]
  expect reversals(tab) == ["North", "North; England", "South; West", "West"]
}

test "an incomplete region comes last, and neither ranking counts it" {
  tab = open_extract(csv: extract_csv.replace("over,420", "over,n/a"))
  expect standings(tab)[2..] == [
    "East|80.0|75.0|3|3|none",
    "West Incomplete: a count is missing or needs mending|unknown|unknown|||unknown",
  ]
}

test "a merge acts on every region, and is one step to undo" {
  tab = open_extract()
  tab.click("Change band 65+")
  tab.click("Merge with the band above")
  expect standings(tab) == [
    "North|117.0|117.0|1|1|none", "South|102.0|102.0|2|2|none", "West|84.0|84.0|3|3|none",
    "East|80.0|80.0|4|4|none",
  ]
  tab.click("Undo")
  expect standings(tab) == first_standings and finding(tab) == as_opened
}

test "an unquoted 1,050 refuses the extract, even though its line ends in a blank cell" {
  csv = """
    Region,Age,People,Admissions,Notes
    North,0-64,7000,420,
    North,65+,3000,1,050,
    South,0-64,9000,720,
    South,65+,1000,300,
    """
  route = each(Route.file, Route.text)
  tab = open_tab("/")
  bring_in(tab, route, csv)
  expect_refusal(tab, "Line 3 has more cells than there are headings.")

  quoted = csv.replace("1,050", `"1,050"`)
  bring_in(tab, route, quoted)
  expect finding(tab) == "The order reverses | The gap of 45.0 | +51.0 | −6.0"
  expect tab.has_text(css(".finding p"), "North has 45.0 more")
}

test "an exact total is marked even if a band has admissions and no people" {
  unknown = ["North,Unknown,3", "South,Unknown,1", "East,Unknown,0", "West,Unknown,2"]
  csv = with_england + unknown.map(line => "\nR,{line},0").join("")
  tab = open_extract(csv: "{csv}\nE,England,Unknown,6,0")
  expect tab.texts(css(".totals .chip")) == ["England ×"] and finding(tab) == ""
  expect tab.has_text(css(".blocked"), "Unknown: a band with no people can’t have admissions.")
  tab.click("Change band Unknown")
  tab.click("Remove")
  tab.type("Region B", "All the others")
  expect tab.value("All the others people, 0-64") == "43,000"
  expect tab.texts(css(".parts h3")) == ["The gap of 31.0"]
  expect tab.texts(css(".standings td:is(:nth-child(1), :nth-child(5))"))
    == ["South", "1", "West", "2", "North", "3", "East", "4", "England Marked as a total", ""]

  choose_file(tab, "{csv}\nE,England,Unknown,7,0")
  tab.click("Replace")
  expect tab.count(css(".totals .chip")) == 0
}
