fn check_csv(text: Str) {
  split = split_csv(text)
  check_quotes(split.lines, split.separator)
}

test "a cell is refused exactly if it has a line break and the file's own separator" {
  (separator, inside) = (each(",", ";", "\t", "|"), each(",", ";", "\t", "|", " "))
  (ending, is_broken) = (each("\n", "\r\n", "\r"), each(true, false))
  note = "\"a{inside}{if is_broken { ending } else { "" }}b\""
  lines = ["Age_People_Notes", "", "0-64_1_\"two{ending}lines\"", "65+_2_{note}", "80+_3_"]
  text = lines.join(ending).replace("_", separator)
  if is_broken and inside == separator {
    expect check_csv(text) fails Refusal.run_on_cell(4)
  } else {
    expect check_csv(text) succeeds and split_csv(text).lines.size == 5
  }
}

// The third mark isn't CSV, but the trouble begins at the first.
expect check_csv("a,b\nc,\"\nd,\"\ne,\"\nf,g") fails Refusal.run_on_cell(2)
