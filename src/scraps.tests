import ./timeline { Standing, Status }

// Returns the positions of the scraps among windows that have these statuses and numbers of days.
fn scraps_in(spans: [(Status, Int)], min_days: MinDays, start: rights.Day = 0) -> List<Size> {
  var windows = List<Window>(), first: Int = start
  for (status, day_count) in spans {
    standing = Standing { status, is_wholly_owned: true, lacks_exclusivity: false, blockers: [] }
    windows.push(Window { period: Period { first, last: first + day_count - 1 }, standing })
    first += day_count
  }

  var found = List<Size>()
  for at in 0..windows.size {
    if is_scrap(windows, at, min_days) { found.push(at) }
  }

  found
}

test "a window on offer is a scrap if it's a day short" {
  status = each(Status.available, Status.nonexclusive_only)
  expect scraps_in([(status, 29)], 30) == [0]
  expect scraps_in([(status, 30)], 30) == []
  expect scraps_in([(status, 1)], 1) == []
}

test "a perpetual window is long enough, however late it starts" {
  expect scraps_in([(:available, 1)], 100_000, start: rights.last_day) == []
  expect scraps_in([(:available, 1)], 100_000, start: rights.last_day - 1) == [0]
}

test "short windows that make a long enough run aren't scraps" {
  spans: List<(Status, Int)> = [(:available, 10), (:nonexclusive_only, 10), (:available, 10)]
  expect scraps_in(spans, 30) == []
  expect scraps_in(spans, 31) == [0, 1, 2]
  expect scraps_in(spans, 100_000, start: rights.last_day - 29) == []
}

test "a window that's not on offer is no scrap, and breaks a run" {
  status = each(Status.blocked, Status.in_part_only, Status.unowned)
  expect scraps_in([(:available, 20), (status, 1), (:available, 20)], 30) == [0, 2]
}
