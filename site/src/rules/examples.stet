// Sheets to start from. The regions and their figures are made up.
import ./sheet { Row, Sheet }

pub table Example | title: Str {
  reversal        | "A reversal"
  older           | "Just older"
  sicker          | "Actually sicker"
  empty_band      | "An empty band"
}

const labels: List<Text> = ["0–14", "15–44", "45–64", "65–79", "80+"]

data MadeUpRegion { name: Text, people: List<Int>, admissions: List<Int> }

const seacliff = MadeUpRegion {
  name: "Seacliff",
  people: [24_000, 52_000, 56_000, 46_000, 22_000],
  admissions: [1440, 3640, 6160, 10_580, 9240],
}

const millbrook = MadeUpRegion {
  name: "Millbrook",
  people: [100_000, 220_000, 120_000, 45_000, 15_000],
  admissions: [7200, 18_700, 16_800, 12_600, 7350],
}

const larkfield = MadeUpRegion {
  name: "Larkfield",
  people: [57_000, 126_000, 75_000, 33_000, 9000],
  admissions: [3420, 8820, 8250, 7590, 3780],
}

const ironvale = MadeUpRegion {
  name: "Ironvale",
  people: [42_500, 95_000, 65_000, 35_000, 12_500],
  admissions: [3230, 8740, 10_660, 10_920, 6150],
}

const newtown = MadeUpRegion {
  name: "Newtown",
  people: [2400, 5200, 1900, 500, 0],
  admissions: [168, 416, 247, 130, 0],
}

pub fn Example.sheet(self) -> Sheet {
  match self {
    :reversal => side_by_side(seacliff, millbrook)
    :older => side_by_side(seacliff, larkfield)
    :sicker => side_by_side(ironvale, larkfield)
    :empty_band => side_by_side(seacliff, newtown)
  }
}

pub fn blank_sheet() -> Sheet { Sheet { rows: labels.map(label => Row { label }) } }

// Whether nothing has been typed in a sheet. Its reference may have been changed.
pub fn is_ready_made(sheet: Sheet) -> Bool {
  typed = Sheet { ..sheet, reference: :average }
  typed == blank_sheet() or Example.all.any(example => example.sheet() == typed)
}

fn side_by_side(first: MadeUpRegion, second: MadeUpRegion) -> Sheet {
  rows = List.filled_by(labels.size, index => Row {
    label: labels[index],
    first_people: first.people[index].with_commas(),
    first_admissions: first.admissions[index].with_commas(),
    second_people: second.people[index].with_commas(),
    second_admissions: second.admissions[index].with_commas(),
  })

  Sheet { first_name: first.name, second_name: second.name, rows }
}
