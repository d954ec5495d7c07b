// These tests read the headline beside the margin for chance.
import test_tabs { BrowserTab, css }
import ./steps { start_from_table }

with test_tabs

const unclear = "No clear gap after adjustment"
const higher_rates = "It’s mostly higher rates"
const small_table = "0-64,800,64,1000,60\n65+,200,54,200,48"

// The headline, the two parts and the margin. The copy has to have the same headline.
fn finding(tab: BrowserTab) -> List<Text> {
  shown = tab.texts(css(".results:not([inert]) :is(.finding h2, .parts dd)"))
  tab.click("Copy finding")
  expect tab.copied()?.starts_with("{shown[0]}. ") == true
  note = tab.texts(css(".summary .caption")).join(" ")
  shown + note.split(' ').list().filter(word => word.starts_with("±")).map(word => "{word}")
}

// In order: the average, both together, each region, and the European, WHO and US standards.
fn line_headlines(tab: BrowserTab) -> List<Text> { tab.texts(css(".references td:nth-child(4)")) }

test "a rate part inside its margin is no clear gap, and with more people it's higher rates" {
  tab = start_from_table(small_table)
  expect finding(tab) == [unclear, "+6.2", "+21.8", "±27.19"]
  expect tab.texts(css(".parts h3, .finding p, .summary .caption")) == [
    "Region A has 28.0 more admissions per 1,000 people than Region B. "
      + "Give both the same age mix, and Region A has 21.8 more.",
    "The gap of 28.0",
    "Chance could move the rate part by about ±27.19 (95%), so it may be only noise.",
  ]
  expect line_headlines(tab) == [unclear, unclear, unclear, unclear, unclear, unclear, unclear]

  tab.paste("Region A people, 0-64", "80000\t6400\t100000\t6000\n20000\t5400\t20000\t4800")
  expect finding(tab) == [higher_rates, "+6.2", "+21.8", "±2.72"]
}

test "each reference's line goes by its own rate part and margin" {
  tab = start_from_table(small_table)
  tab.type("Region A admissions, 0-64", "69")
  expect finding(tab) == [unclear, "+6.1", "+26.9", "±27.55"]
  expect line_headlines(tab)
    == [unclear, unclear, unclear, higher_rates, unclear, higher_rates, higher_rates]
  tab.type("Region A admissions, 0-64", "70")
  expect finding(tab) == [higher_rates, "+6.0", "+28.0", "±27.63"]
  expect line_headlines(tab)
    == [higher_rates, higher_rates, unclear, higher_rates, unclear, higher_rates, higher_rates]
}

test "a small rate part is no clear gap, and one of exactly zero is all age mix" {
  tab = start_from_table("0-64,600,39,800,48\n65+,400,104,200,50")
  expect finding(tab) == [unclear, "+38.5", "+6.5", "±31.73"]
  tab.paste("Region A admissions, 0-64", "36\n100")
  expect finding(tab)[..3] == ["It’s all age mix", "+38.0", "0.0"]
}

test "equal raw rates only hide a gap that's outside its margin" {
  tab = start_from_table("0-64,800,64,700,35\n65+,200,46,300,75")
  expect finding(tab) == [unclear, "−17.5", "+17.5", "±29.43"]
  tab.type("Reference population", "WHO World Standard")
  expect finding(tab) == ["Equal raw rates hide a gap", "−25.9", "+25.9", "±24.99"]
}

test "a gap that can't be split has no margin to be inside" {
  tab = start_from_table("0-64,800,64,1000,60\n65+,200,54,0,0")
  expect finding(tab) == ["This gap can’t be split yet", "unknown", "unknown"]
  tab.type("Reference population", "Region B’s population")
  expect finding(tab) == [unclear, "+38.0", "+20.0", "±24.79"]
}

test "a pair from an extract has the same rule, and no region's rate or rank moves" {
  tab = start_from_table(
    "Region,Age,People,Admissions\nNorth,0-64,800,64\nNorth,65+,200,54\n"
      + "South,0-64,1000,60\nSouth,65+,200,48\nEast,0-64,8000,400\nEast,65+,1000,200"
  )
  expect tab.value("Reference population") == "all_regions"
  for (rival, headline, rate_part, margin) in [
    ("South", unclear, "+21.3", "±24.97"),
    ("East", higher_rates, "+35.0", "±20.14"),
  ] {
    tab.type("Region B", rival)
    shown = finding(tab)
    expect shown[0] == headline and shown[2..] == [rate_part, margin]
    expect tab.texts(css(".standings td:is(:nth-child(1), :nth-child(3), :nth-child(5))"))
      == ["North", "103.8", "1", "South", "82.5", "2", "East", "68.8", "3"]
  }
}

test "a reversal is still the headline when it may be only noise" {
  tab = start_from_table("0-64,600,33,800,48\n65+,400,96,200,50")
  expect finding(tab)[..3] == ["The order reverses", "+37.5", "−6.5"]
  expect tab.has_text(css(".summary .caption"), "so it may be only noise.")
  expect tab.count(css(".references .reversal")) == 7
}
