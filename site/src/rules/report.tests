import ./helpers { analysis_of }
import ./sheet { Reference }

type Kind = ages | words | unlabeled | ages_only | words_only
type Kinds = List<Kind> where it.size <= 8

test "the finding names each counted row that isn't ages, if another is, and no other row" (
  first: Kind,
  others: Kinds,
  has_own_reference: Bool,
) {
  // The first row always has figures, and no row's are the sum of the others'.
  kinds: List<Kind> = [if first is :ages_only | :words_only { Kind.ages } else { first }] + others
  var lines = List<Text>(), names = List<Text>()
  for index, kind in kinds {
    label: Text = match kind {
      :ages | :ages_only => "{index * 10}–{index * 10 + 9}"
      :words | :words_only => "Group {index}"
      :unlabeled => ""
    }

    lines.push(if kind is :ages_only | :words_only { label } else { "{label}|100|7|100|5|1" })
    names.push(if kind == :unlabeled { "“Band {index + 1}”" } else { "“{label}”" })
  }

  reference = if has_own_reference { Reference.custom } else { Reference.average }
  report = write_report(analysis_of(lines.map(line => line[..]), reference: reference))
  for index, kind in kinds {
    expect report.contains(names[index]) == (kind is :words | :unlabeled and kinds.has(:ages))
  }

  is_mixed = kinds.has(:ages) and (kinds.has(:words) or kinds.has(:unlabeled))
  expect report.contains("counted as") == is_mixed
  expect report.contains("a total or a heading") == is_mixed
}
