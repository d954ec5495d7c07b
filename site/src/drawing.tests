// These tests measure the charts in a real browser, and read them against their own axes.
import random
import test_tabs { BoundingBox, BrowserTab, becomes_true, css, open_tab, role }
import ./steps { paste_table }

with test_tabs

fn open_still_tab() -> BrowserTab {
  tab = open_tab("/")
  tab.set_reduced_motion(true)
  tab
}

fn nearest(value: F64) -> Int { value.round().to_int() else panic("it's on the screen") }

// The left edge and width of each shape as percentages, and the rates at its bottom and top.
fn shapes(tab: BrowserTab, side: Str, kind: Str) -> List<(Int, Int, Int, Int)> {
  zero = tab.bounding_box(css(".side-{side} .gridline", text: "0"))
  pixels_per_unit =
    (zero.y - tab.bounding_box(css(".side-{side} .gridline", text: "500")).y) / 500.0
  floor = zero.y + zero.height
  tab.bounding_boxes(css(".side-{side} {kind}"))
    .filter(box => box.height > 0.0)
    .map(
      box => (
        nearest((box.x - zero.x) * 100.0 / zero.width),
        nearest(box.width * 100.0 / zero.width),
        nearest((floor - box.y - box.height) / pixels_per_unit),
        nearest((floor - box.y) / pixels_per_unit),
      )
    )
}

fn dashed_line(tab: BrowserTab, side: Str) -> Int {
  (_, _, bottom, top) = shapes(tab, side, ".level")[0]
  (bottom + top) / 2
}

test "a block's width is its share of people, and its height is its rate" {
  tab = open_still_tab()
  expect shapes(tab, "first", ".block")
    == [(0, 12, 0, 60), (12, 26, 0, 70), (38, 28, 0, 110), (66, 23, 0, 230), (89, 11, 0, 420)]
  expect shapes(tab, "second", ".block")
    == [(0, 20, 0, 72), (20, 44, 0, 85), (64, 24, 0, 140), (88, 9, 0, 280), (97, 3, 0, 490)]
  expect (dashed_line(tab, "first"), dashed_line(tab, "second")) == (155, 125)
  expect tab.texts(css(".side-first .value")) == ["60.0", "70.0", "110.0", "230.0", "420.0"]
  expect tab.texts(css(".side-first .ages")) == ["0–14", "15–44", "45–64", "65–79", "80+"]
  expect tab.attribute(css(".side-second .band[aria-label^='80+']"), "data-tip")
    == "80+: 3.0% of people, rate 490.0"

  // A scroll cancels a tooltip, so the label has to be in view before the pointer gets there.
  tab.resize(1280, 1400)
  tab.hover(css(".side-second .ages", text: "80+"))
  expect becomes_true(2s, () => tab.is_visible(role(:tooltip)))
  expect tab.texts(role(:tooltip)) == ["80+: 3.0% of people, rate 490.0"]
  expect tab.count(css(".labels path")) == 0
}

test "with the same age mix, the widths change and the heights don't" {
  tab = open_still_tab()
  tab.click("Same age mix")
  expect shapes(tab, "second", ".block")
    == [(0, 16, 0, 72), (16, 35, 0, 85), (51, 26, 0, 140), (77, 16, 0, 280), (93, 7, 0, 490)]
  expect (dashed_line(tab, "first"), dashed_line(tab, "second")) == (129, 157)

  tab.click("What remains")
  tab.type("Seacliff admissions, 0–14", "2328")
  expect shapes(tab, "first", ".excess") == [(0, 16, 72, 97)]
  leads = tab.texts(css(".value")).filter(text => not text.is_empty())
  expect leads == ["+25.0", "+15.0", "+30.0", "+50.0", "+70.0"]
  expect shapes(tab, "second", ".excess")
    == [(16, 35, 70, 85), (51, 26, 110, 140), (77, 16, 230, 280), (93, 7, 420, 490)]
  expect tab.texts(css("figcaption"))
    == ["Seacliff · solid area 4.0", "Millbrook · solid area 26.0"]
}

test "a band with no people is drawn as unknown, and one with no admissions as zero" {
  tab = open_still_tab()
  tab.click("An empty band")
  expect tab.texts(css(".side-second .ages")).last() == "65–79"
  tab.click("Same age mix")
  expect tab.is_visible("No people, so the rate is unknown: 80+")
  expect tab.texts(css(".side-second .ages")).last() == "80+"
  expect tab.texts(css(".side-second .value")).last() == "unknown"
  expect shapes(tab, "second", ".unknown .block").map(shape => shape.3) == [500]
  expect tab.count(css(".side-second .level")) == 0

  tab.type("Newtown people, 80+", "10")
  expect tab.texts(css(".side-second .value")).last() == "0.0"
  expect tab.count(css(".band.unknown, .unknown-note")) == 0
}

fn middle(box: BoundingBox) -> F64 { box.x + box.width / 2.0 }

// Each block's label can be read, overlaps no other, and is under its block or joined to it.
fn expect_labels(tab: BrowserTab, labels: [Text]) {
  for side in ["first", "second"] {
    expect tab.texts(css(".side-{side} .ages")) == labels
    bands = tab.bounding_boxes(css(".side-{side} .band"))
    lines = tab.bounding_boxes(css(".side-{side} .labels path"))
    for i, label in tab.bounding_boxes(css(".side-{side} .ages")) {
      expect min(label.width, label.height) >= 9.0
      (from, to) = (middle(bands[i]), middle(label))
      if lines.is_empty() {
        expect (from - to).abs() <= bands[i].width / 2.0 + 0.5
      } else {
        expect (lines[i].x - min(from, to)).abs() < 1.5
        expect (lines[i].x + lines[i].width - max(from, to)).abs() < 1.5
      }
    }
  }

  boxes = tab.bounding_boxes(css(".ages, .value, .gridline span, figcaption"))
  for i, box in boxes { expect not boxes[..i].any(other => box.overlaps(other)) }
  expect not tab.overflows_horizontally(css("html"))
}

fn five_year_labels(count: Size) -> List<Text> { List.filled_by(count, i => "{i * 5}-{i * 5 + 4}") }

fn paste_people(tab: BrowserTab, labels: [Text], people: [Int]) {
  lines = List.filled_by(labels.size, i => {
    "{labels[i]}\t{people[i]}\t{200 + i * 10}\t{people[i]}\t{190 + i * 11}"
  })

  tab.paste("Age band, 0–14", lines.join("\n"))
}

test "five-year bands are labeled up to 90+, in each view of the blocks" {
  set_time_limit(120s)
  tab = open_still_tab()
  labels: List<Text> = five_year_labels(18) + ["90+"]
  paste_people(tab, labels, List.filled(15, 4000) + [1800, 1200, 800, 500])
  for width in [1400, 390] {
    tab.resize(width, 900)
    for stage in ["As they are", "Same age mix", "What remains"] {
      tab.click(stage)
      expect_labels(tab, labels)
    }
  }
}

test "the largest sheet is labeled, wherever its only wide block is" {
  set_time_limit(120s)
  wide = each(0, 11, 23)
  tab = open_still_tab()
  labels = five_year_labels(24)
  paste_people(tab, labels, List.filled_by(24, i => if i == wide { 999_999_999_999 } else { 1000 }))
  for width in [1400, 1100, 360] {
    tab.resize(width, 900)
    expect_labels(tab, labels)
  }
}

test "a label in words isn't cut short, under a narrow block or a middling one" {
  tab = open_still_tab()
  tab.resize(1400, 900)
  labels: List<Text> = ["Aged 0 to 64 years", "Aged 65 to 89 years", "Aged 90 and over"]
  paste_people(tab, labels, [8400, 1500, 100])
  expect_labels(tab, labels)
  boxes = tab.bounding_boxes(css(".side-first .ages"))
  expect boxes[1].height > boxes[0].height * 1.9 and boxes[2].height > 70.0
}

test "a band with 0.2% of the people has a block of its full height, and one with nobody has none" {
  set_time_limit(120s)
  tab = open_still_tab()
  rows = "0-64,50000,3000,50000,3000\n65-89,9900,2970,9900,2970\n90+,100,60,100,90"
  paste_table(tab, "Age band, 0–14", rows)
  for width in [390, 1400] {
    tab.resize(width, 900)
    for stage in ["What remains", "Same age mix", "As they are"] {
      tab.click(stage)
      for (side, rate) in [("first", 600), ("second", 900)] {
        block = tab.bounding_box(css(".side-{side} [aria-label^='90+: 0.2% of'] .block"))
        top = tab.bounding_box(css(".side-{side} .gridline", text: "1,000"))
        floor = tab.bounding_box(css(".side-{side} .gridline", text: "0"))
        expect block.width >= 2.0 and nearest(block.height * 100.0 / (floor.y - top.y)) == rate / 10
      }
    }
  }

  tab.paste("Seacliff people, 90+", "0\t0")
  expect drawn_widths(tab, "first").size == 2 and drawn_widths(tab, "second").size == 3
}

fn drawn_widths(tab: BrowserTab, side: Str) -> List<F64> {
  tab.bounding_boxes(css(".side-{side} .block")).map(box => box.width).filter(width => width > 0.0)
}

// The blocks fill the plot in order. An edge is only out of place beside a block of 2 pixels, and
// by no more than such blocks lacked.
fn expect_blocks(tab: BrowserTab, side: Str, people: [Int]) {
  plot = tab.bounding_box(css(".side-{side} .plot"))
  boxes = tab.bounding_boxes(css(".side-{side} .block")).filter(box => box.width > 0.0)
  exact =
    people.filter(count => count > 0).map(count => F64(count) * plot.width / F64(people.sum()))
  expect boxes.size == exact.size
  lacking = exact.sum(width => max(2.05 - width, 0.0))
  for i, box in boxes {
    right = box.x + box.width
    next = boxes.get(i + 1)
    expect box.width >= 2.0 and box.x >= plot.x
    expect (right - (next?.x else (plot.x + plot.width))).abs() < 0.05
    moved = (right - plot.x - exact[..=i].sum()).abs()
    expect moved < 0.05 or (min(box.width, next?.width else 9.0) < 2.05 and moved < lacking + 0.05)
  }
}

test "whatever the shares, each block is 2 pixels wide or more, and the rest stay where they are" {
  set_time_limit(120s)
  tab = open_still_tab()
  var rng = random.new(each(1, 2, 3))
  var label: Text = "0–14"
  for count in [2, 3, 6, 12, 24] {
    var people = List.filled_by(count, _ => [0, 1, 1, 300, 700, 20_000][rng.below(6)])
    people[rng.below(count)] = 100_000
    lines = List.filled_by(count, i => "{i},{people[i]},{people[i] / 2},{people[count - 1 - i]},0")
    paste_table(tab, "Age band, {label}", lines.join("\n"))
    label = "0"
    for width in [390, 1400] {
      tab.resize(width, 900)
      tab.click("As they are")
      expect_blocks(tab, "first", people)
      for stage in ["Same age mix", "What remains"] {
        tab.click(stage)
        expect_blocks(tab, "first", List.filled_by(count, i => people[i] + people[count - 1 - i]))
      }
    }
  }
}

// Where each bar of the bridge begins and ends, read against two of its ticks.
fn bars(tab: BrowserTab, low: Int, high: Int, kind: Str = ".bar") -> List<(Int, Int)> {
  origin = tab.bounding_box(css(".tick", text: "{low}")).x
  scale = F64(high - low) / (tab.bounding_box(css(".tick", text: "{high}")).x - origin)
  tab.bounding_boxes(css(kind)).map(box => {
    left = F64(low) + (box.x - origin) * scale
    (nearest(left), nearest(left + box.width * scale))
  })
}

fn steps(tab: BrowserTab) -> List<Text> {
  (labels, amounts) = (tab.texts(css(".step-label")), tab.texts(css(".amount")))
  List.filled_by(labels.size, index => "{labels[index]} {amounts[index]}")
}

test "the bridge leads from one raw rate to the other" {
  tab = open_still_tab()
  expect steps(tab)
    == ["Millbrook, raw 125.3", "Age part +57.9", "Rate part −27.9", "Seacliff, raw 155.3"]
  expect bars(tab, 100, 200) == [(100, 125), (125, 183), (155, 183), (100, 155)]
  expect bars(tab, 100, 200, kind: ".joint").map(joint => joint.0) == [125, 183, 155, 155]
  expect tab.texts(css(".falling .step-label")) == ["Rate part"]
  expect tab.is_visible("Admissions per 1,000 people. The axis doesn’t start at zero.")

  tab.click("Show every step")
  expect steps(tab) == [
    "Millbrook, raw 125.3", "To the reference’s ages +31.5", "Millbrook, adjusted 156.8",
    "Rate in 0–14 −1.9", "Rate in 15–44 −5.3", "Rate in 45–64 −7.8", "Rate in 65–79 −8.0",
    "Rate in 80+ −4.9", "Seacliff, adjusted 128.9", "To Seacliff’s ages +26.4",
    "Seacliff, raw 155.3",
  ]
  expect bars(tab, 120, 160) == [
    (110, 125), (125, 157), (110, 157), (155, 157), (150, 155), (142, 150), (134, 142),
    (129, 134), (110, 129), (129, 155), (110, 155),
  ]
}

test "the bridge starts from whichever region is lower, and doesn't guess at an unknown split" {
  tab = open_tab("/")
  tab.click("An empty band")
  tab.type("Newtown admissions, 0–14", "1168")
  expect steps(tab) == ["Seacliff, raw 155.3", "Gap, split unknown +40.8", "Newtown, raw 196.1"]
  expect tab.texts(css(".parts dd")) == ["unknown", "unknown"]
}

test "the page fits a phone, and has the finding on its first screen" {
  tab = open_still_tab()
  tab.resize(360, 700)
  tab.click("An empty band")
  expect tab.bounding_box("Finding: This gap can’t be split yet").y < 600.0
  tab.type("Region B", "Greater Northumberland and the Outlying Islands")
  expect not tab.overflows_horizontally(css("html"))
}

test "the two plots stay level when one name is long" {
  tab = open_still_tab()
  tab.resize(1280, 800)
  tab.type("Region B", "Greater Northumberland and the Outlying Islands")
  plots = tab.bounding_boxes(css(".plot"))
  expect plots[0].y == plots[1].y
}

fn paste_bands(tab: BrowserTab, count: Size) {
  tab.paste("Age band, 0–14", List.filled_by(count, age => "{age}\t100\t5\t200\t8").join("\n"))
}

// The rows that aren't scrolled out of sight inside the table or its panel.
fn count_rows_shown(tab: BrowserTab) -> Int {
  frames = tab.bounding_boxes(css(".entries, .editor"))
  tab.bounding_boxes(css(".entries td:first-child input")).count(field => {
    frames.all(frame => frame.y <= field.y and field.y + field.height <= frame.y + frame.height)
  })
}

test "all of 19 bands are shown on a laptop" {
  tab = open_still_tab()
  tab.resize(1280, 800)
  paste_bands(tab, 19)
  expect count_rows_shown(tab) == 19
}

test "every row is shown, however many there are and whatever the window's size" {
  set_time_limit(120s)
  tab = open_still_tab()
  tab.click("Start blank")
  for count in 6..=24 {
    tab.click("Add a band")
    for (width, height) in [(360, 700), (1100, 400), (1280, 580), (1920, 1080)] {
      tab.resize(width, height)
      expect count_rows_shown(tab) == count
    }
  }
}
