import ./helpers { band_of, extract_of, four_regions, sheet_of }
import ./sheet { Reference }
import ./wording { advice }

fn weights_for(reference: Reference) -> List<Weight> {
  read_study(
    sheet_of(["0–64|40|2|800|48|1.5", "", "65+|60|12|200|50|3"], reference: reference)
  ).weights
}

// The average of 40% and 80% is 60%, though one region is ten times the size of the other.
expect weights_for(:average) == [120_000, 80_000]
expect weights_for(:pooled) == [840, 260]
expect weights_for(:first) == [40, 60]
expect weights_for(:second) == [800, 200]
expect weights_for(:european) == [80_500, 19_500]
expect weights_for(:world) == [917_678, 82_322]
expect weights_for(:united_states) == [873_614, 126_386]
expect weights_for(:custom) == [1_500_000, 3_000_000]

expect read_study(sheet_of(["", "|1,000|2|30|4"])).bands
  == [band_of((1000, 2, 30, 4), label: "Band 2")]

expect read_study(sheet_of(["0–64", "65+"])) fails Obstacle.no_figures
expect read_study(sheet_of(["0+|10|1|0|0"])) fails Obstacle.nobody_in(:second)
expect read_study(sheet_of(["0+|10|1|10|1|0"], reference: :custom)) fails Obstacle.empty_reference

expect read_study(sheet_of(["All|10|1|10|1"], reference: :world)) fails Obstacle.misfit(
  :unreadable("All")
)

test "each bad cell is found, and a blank isn't taken for a zero" {
  sheet = sheet_of(["0–64|0|0|5|9|1", "65+|0|3||1.5|x"], reference: :custom)
  expect bad_cells(sheet) == [
    BadCell { row: 1, column: :first_admissions, fault: :nobody_to_admit },
    BadCell { row: 1, column: :second_people, fault: :blank },
    BadCell { row: 1, column: :second_admissions, fault: :not_a_count },
    BadCell { row: 1, column: :weight, fault: :not_an_amount },
  ]
  expect read_study(sheet) fails Obstacle.bad_cells(_)
}

test "a row that's counted twice is listed ahead of the cells that are still blank" {
  sheet = sheet_of(["0–64|10|1|20|2", "65+|30|3|40|4", "All|40|4|60|6"], reference: :custom)
  expect bad_cells(sheet).map(cell => cell.fault)
    == [:counted_twice(:sum_of_others), :blank, :blank, :blank]
}

type People = Int where 0 <= it <= 5000

// The ways to write some of a reference's 10,000 people. `with_point` is usual in much of Europe.
type Writing = plain | with_comma | with_point | percentage | proportion

fn written(people: People, writing: Writing) -> Text {
  match writing {
    :plain => "{people}"
    :with_comma => people.with_commas()
    :with_point => people.with_commas().replace(",", ".")
    :percentage => "{people / 100}.{(people % 100).zero_pad(2)}%"
    :proportion => "0.{people.zero_pad(4)}"
  }
}

test "her own reference has the mix that she meant or isn't used, even after a merge" (
  sizes: (People, People, People),
  is_merged: Bool,
) {
  people: List<People> = [sizes.0, sizes.1, sizes.2]
  for (usual, other, is_plain) in [
    (Writing.plain, Writing.with_comma, true),
    (Writing.percentage, Writing.percentage, true),
    (Writing.proportion, Writing.proportion, true),
    (Writing.with_point, Writing.with_point, false),
    (Writing.with_comma, Writing.with_point, false),
    (Writing.percentage, Writing.proportion, false),
    (Writing.plain, Writing.percentage, false),
  ] {
    for odd_one in 0..3 {
      var sheet = sheet_of(["0–14|9|1|9|1", "15–64|9|1|9|1", "65+|9|1|9|1"], reference: :custom)
      for index in 0..3 {
        sheet.rows[index].weight =
          written(people[index], if index == odd_one { other } else { usual })
      }

      if is_merged { sheet.merge(0) }
      study = read_study(sheet) catch _ {
        expect not is_plain or people.all(size => size == 0)
        continue
      }

      meant: List<Int> = if is_merged {
        [sizes.0 + sizes.1, sizes.2]
      } else {
        [sizes.0, sizes.1, sizes.2]
      }

      for index, size in meant {
        expect study.weights[index] * meant.sum() == study.weights.sum() * size
      }
    }
  }
}

test "all regions together has the people of every region but the totals, whichever are shown" {
  var sheet = four_regions(more: ["Total|n/a||1|1", "Far|500|n/a|20|"], reference: :all_regions)
  sheet.mark_total(4, true)
  sheet.choose_first(each(0, 1, 3))
  expect read_study(sheet).weights == [50_500, 10_020]
}

fn advice_for(sheet: Sheet) -> List<Text> {
  _ = read_study(sheet) catch obstacle { return advice(sheet, obstacle) }
  []
}

test "a count that keeps a sum from being made is named by its region and band" {
  var sheet = four_regions(more: ["Far|0|5|1.5|", "Hill||1|1|1"], reference: :all_regions)
  typo = "Far people, 65+: enter a whole number of up to 12 digits, such as 12,500."
  blank = "Hill people, 0-64: enter a number, or 0 for none."
  expect advice_for(sheet) == [blank, typo]
  sheet.reference = :average
  expect advice_for(sheet) == []
  sheet.choose_second(:others)
  expect advice_for(sheet) == [
    blank,
    "Far admissions, 0-64: a band with no people can’t have admissions.",
    typo,
    "Far admissions, 65+: enter a number, or 0 for none.",
  ]
}

test "all the others waits if its sum is too large, or if every other region is a total" {
  var sheet = extract_of(["0+"], ["A|5|1", "B|999999999999|1", "C|1|1"], reference: :all_regions)
  expect read_study(sheet).weights == [1_000_000_000_005]
  sheet.choose_second(:others)
  expect advice_for(sheet)
    == ["All the others people, 0+: the sum has over 12 digits, which is too many."]
  for index in 1..3 { sheet.mark_total(index, true) }
  expect advice_for(sheet)
    == ["Every other region is marked as a total, so there’s none to add up."]
}
