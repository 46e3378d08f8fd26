import ./samples { extent }

// Describes what's left of days 10 to 19.
fn runs(taken: [(Day, Day)]) -> List<Text> {
  periods = taken.map(((first, last)) => Period { first, last })
  days_left(Period { first: 10, last: 19 }, periods).map(run => "{run.first}-{run.last}")
}

test "the days that are taken may be unsorted, overlap, touch or lie outside the period" {
  expect runs([]) == ["10-19"]
  expect runs([(25, 30), (0, 9), (20, 20)]) == ["10-19"]
  expect runs([(18, 18), (11, 15), (12, 13)]) == ["10-10", "16-17", "19-19"]
  expect runs([(15, 30), (0, 14)]).is_empty()
}

fn lines(whole: Extent, taken: [Extent]) -> List<Text> {
  subtract(whole, taken).map(left => {
    days = "{left.period.first}-{left.period.last}"
    "{left.countries.list()} {left.languages.list()} {left.media.list()} {days}"
  })
}

test "what's left is split and ordered by country, and then by language, medium and date" {
  expect lines(extent(0, 9, [0, 1, 2], [0, 1], [0, 1]), [extent(3, 4, [1], [0], [1])]) == [
    "[0, 2] [0, 1] [0, 1] 0-9",
    "[1] [0] [0] 0-9",
    "[1] [0] [1] 0-2",
    "[1] [0] [1] 5-9",
    "[1] [1] [0, 1] 0-9",
  ]
}

test "countries with the same rights left may get separate lines" {
  whole = extent(0, 9, [0, 1], [0, 1, 2])
  early = extent(0, 4, [0, 1], [0, 1, 2])
  expect lines(whole, [early, extent(0, 4, [1], [2])]) == ["[0, 1] [0, 1, 2] [0] 5-9"]
  expect lines(whole, [early, extent(0, 4, [1], [1])])
    == ["[0] [0, 1, 2] [0] 5-9", "[1] [0, 1, 2] [0] 5-9"]
}
