part of standards

proof fn everyone_is_placed(standard: Standard, ranges: [AgeRange]) {
  require every group in standard { ranges.count(range => range.has(group.0)) == 1 }
  claim ranges.sum(range => people_in(standard, range)) == standard.sum(group => group.1)

  prove every group in standard { group.1 == ranges.sum(range => part_in(group, range)) } by {
    once_for_each_range(group, ranges)
  }

  sum_by_rows_or_columns(
    ranges,
    standard,
    (range, group) => part_in(group, range),
    range => people_in(standard, range),
    group => group.1,
  )
}

proof fn once_for_each_range(group: (Int, Int), ranges: [AgeRange]) {
  claim ranges.sum(range => part_in(group, range))
    == group.1 * ranges.count(range => range.has(group.0))

  if ranges.size > 0 { once_for_each_range(group, ranges[..ranges.size - 1]) }
}
