import ./analysis { analyze }
import ./helpers { row_of, sheet_of }
import ./intake { sheet_from_csv }
import ./refusals { Refusal }
import ./sheet { Reference }

test "a sheet reads back from its file" {
  var sheet = sheet_of(["5-9|1,200|3|4|5|0.5", "=1+1|6||8|x|2"], reference: :custom)
  sheet.rename(
    :first,
    each("North, \"Upper\"", "=Öland", "3rd District", "People’s Bay", "Admission Hill"),
  )
  expect sheet_from_csv(to_csv(sheet)) == sheet
}

table Typed | text: Str {
  blank     | ""
  count     | "1,200"
  ages      | "5-9"
  share     | "8.86%"
  formula   | "=1+1"
  words     | "\"n/a\"; ask"
}

type TypedRows = List<(Typed, Typed, Typed, Typed, Typed, Typed)> where 1 <= it.size <= 24

test "every cell reads back from the file, whichever reference is chosen" (
  typed: TypedRows,
  reference: Reference,
) {
  rows = typed.map(((a, b, c, d, e, f)) => row_of([a, b, c, d, e, f].map(it => it.text).join("|")))
  sheet = Sheet { first_name: "North", second_name: "South", rows, reference }
  expect sheet_from_csv(to_csv(sheet))
    == Sheet { ..sheet, reference: if reference == :custom { :custom } else { :average } }
}

expect sheet_from_csv("0-64;10;1;20;2\n65+;30;3;40;4").rows
  == [row_of("0-64|10|1|20|2"), row_of("65+|30|3|40|4")]

expect sheet_from_csv("") fails Refusal.not_a_sheet
expect sheet_from_csv("Dear Ann,\nHello") fails Refusal.not_a_sheet
expect sheet_from_csv("a,1,2,3,4,5,6") fails Refusal.not_a_sheet
expect sheet_from_csv("a,1,2,3,4\n".repeat(25)) fails Refusal.not_a_sheet

test "a region is named by the heading over its people" {
  opened = sheet_from_csv("Age,Upper North Population,Spells,People,Admissions\n0+,10,1,20,2")
  expect opened == Sheet { first_name: "Upper North", rows: [row_of("0+|10|1|20|2")] }
}

table SixthHeading | words: Str               | is_reference: Bool {
  plain            | "Reference"              | true
  unused           | "Reference (not in use)" | true
  capitals         | " REFERENCE population"  | true
  ratio            | "Rate ratio"             | false
  initials         | "RR"                     | false
  sign             | "%"                      | false
  people           | "Standard population"    | false
  late             | "Ratio to reference"     | false
  year             | "2023"                   | false
  blank            | ""                       | false
}

test "a sixth column under headings is taken exactly when it's headed as a reference" {
  heading = SixthHeading.all[each(0..SixthHeading.all.size)]
  (above, is_plain) = each(
    ("Age,People,Admissions,People,Admissions,", true),
    (",Pop 2023,Adm 2023,Pop 2023,Adm 2023,", true),
    ("Age,N,Adm,N,Adm,", false),
    (",North,,South,,\nAge,People,Admissions,People,Admissions,", false),
    ("Admissions by age,,,,,\nAge,People,Admissions,People,Admissions,", false),
  )
  text = "{above}{heading.words}\n0–64,10,1,20,2,0.8\n65+,30,3,40,4,0.9"
  if heading.is_reference {
    expect sheet_from_csv(text).rows.last() == row_of("65+|30|3|40|4|0.9")
  } else if is_plain or heading is not :year | :blank {
    expect sheet_from_csv(text) fails Refusal.not_a_reference(_)
  } else {
    // Nothing marks these lines as headings. They become rows, which hold up the results.
    expect analyze(sheet_from_csv(text)) is :blocked(:bad_cells(_))
  }
}

expect sheet_from_csv(
  "Age,People,Admissions,People,Admissions\n0+,10,1,20,2,0.8"
) fails Refusal.not_a_reference(_)

test "a table with no headings is read by position, even with words in its cells" {
  line = each("Young,n/a,n/a,n/a,n/a,5", "Young,10,1,20,2,n/a", "Young,-,-,-,-,-", "0–64,a,b,c,d,e")
  expect sheet_from_csv("{line}\nOld,30,3,40,4,6") == Sheet {
    rows: [row_of(line.replace(",", "|")), row_of("Old|30|3|40|4|6")],
    reference: :custom,
  }
}
