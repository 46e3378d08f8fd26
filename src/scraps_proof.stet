// Shows that a run of windows on offer has just the days that one license could have.

part of scraps

// The windows from `first` to `last` are on offer, and those on either side aren't.
spec fn is_run(windows: [Window], first: Int, last: Int) -> Bool {
  0 <= first <= last < windows.size
    and (every at in first..=last { is_offered(windows[at]) })
    and (first == 0 or not is_offered(windows[first - 1]))
    and (last == windows.size - 1 or not is_offered(windows[last + 1]))
}

proof fn are_in_order(windows: [Window], period: Period, earlier: Size, later: Size) {
  require timeline.divides(windows, period.first, period.last) and earlier <= later < windows.size
  claim windows[earlier].period.first <= windows[later].period.first
  claim windows[earlier].period.last <= windows[later].period.last

  if earlier < later { are_in_order(windows, period, earlier, later - 1) }
}

proof fn leave_no_gap(windows: [Window], period: Period, first: Size, last: Size) {
  require timeline.divides(windows, period.first, period.last) and first <= last < windows.size
  claim every day: Day {
    if windows[first].period.first <= day <= windows[last].period.last {
      any at in first..=last { windows[at].period.has(day) }
    }
  }

  if first < last { leave_no_gap(windows, period, first, last - 1) }
}

proof fn offered_is_sellable(
  windows: [Window],
  clauses: [Clause],
  countries: [Id],
  language: Id,
  medium: Id,
  period: Period,
) {
  require availability.are_true(windows, clauses, countries, language, medium, period)
  require countries.size > 0
  claim timeline.divides(windows, period.first, period.last)
  claim every window in windows {
    every day: Day {
      if window.period.has(day) {
        is_offered(window) == is_sellable_on(day, clauses, countries, language, medium)
      }
    }
  }
}
