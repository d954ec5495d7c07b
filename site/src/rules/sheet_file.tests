import ./helpers { row_of, sheet_of }
import ./intake { read_file }
import ./sheet { Reference }

fn read_back(sheet: Sheet) -> Sheet {
  text = to_csv(sheet)
  read_file(text.size, text)
}

test "a sheet reads back from its file" {
  var sheet = sheet_of(["5-9|1,200|3|4|5|0.5", "=1+1|6||8|x|2"], reference: :custom)
  sheet.rename(
    :first,
    each("North, \"Upper\"", "=Öland", "3rd District", "People’s Bay", "Admission Hill"),
  )
  expect read_back(sheet) == sheet
}

table Typed | text: Str {
  blank     | ""
  count     | "1,200"
  ages      | "5-9"
  share     | "8.86%"
  formula   | "=1+1"
  words     | "\"n/a\"; ask"
}

type TypedRows = List<(Typed, Typed, Typed, Typed, Typed, Typed)> where 1 <= it.size <= 24

test "every cell reads back from the file, whichever reference is chosen" (
  typed: TypedRows,
  reference: Reference,
) {
  rows = typed.map(((a, b, c, d, e, f)) => row_of([a, b, c, d, e, f].map(it => it.text).join("|")))
  sheet = Sheet { first_name: "North", second_name: "South", rows, reference }
  expect read_back(sheet)
    == Sheet { ..sheet, reference: if reference == :custom { :custom } else { :average } }
}
