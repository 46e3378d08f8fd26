// Describes what's left of days 10 to 19.
fn runs(taken: [(rights.Day, rights.Day)]) -> List<Text> {
  periods = taken.map(((first, last)) => Period { first, last })
  days_left(Period { first: 10, last: 19 }, periods).map(run => "{run.first}-{run.last}")
}

test "the days that are taken may be unsorted, overlap, touch or lie outside the period" {
  expect runs([]) == ["10-19"]
  expect runs([(25, 30), (0, 9), (20, 20)]) == ["10-19"]
  expect runs([(18, 18), (11, 15), (12, 13)]) == ["10-10", "16-17", "19-19"]
  expect runs([(15, 30), (0, 14)]).is_empty()
}
