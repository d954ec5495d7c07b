fn clash_in(column: Str) -> Clash? {
  find_clash(column.split('|').list().map(figure => "{figure}"))
}

test "a reference with only one possible mix has no clash" {
  column = each(
    "",
    "12.500|7.500|0",
    "12.125|7.5|40",
    "12.1250|40",
    "0.125|1",
    "1,234.500|950",
    "12.500%|40 %|0||0.0",
    "0%|950",
  )
  expect clash_in(column) is none
}

expect clash_in("5,500|0| 12.500") == Clash.point(" 12.500", "5,500")

test "a percentage clashes with any other figure" {
  bare = each("25", "0.25", "2.500")
  expect clash_in("{bare}|0|75%") == Clash.percent_sign("75%", bare)
}
