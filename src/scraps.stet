// Finds the windows that are on offer, but in which no license is long enough to sell.

part scraps_proof

import ./availability
import ./rights { Clause, Day, Id, Period, Right }
import ./timeline { Window }

// The fewest days that a buyer will take.
pub type MinDays = Int where 1 <= it <= 100_000

pub spec fn is_long_enough(license: Period, min_days: Int) -> Bool {
  license.last == rights.last_day or license.first + min_days - 1 <= license.last
}

pub spec fn is_offered(window: Window) -> Bool {
  window.standing.status is :available | :nonexclusive_only
}

// A license may span several windows, so a short one is judged with its neighbors on offer.
pub fn is_scrap(windows: [Window], at: Size, min_days: MinDays) -> Bool {
  require at < windows.size
  claim if result {
    is_offered(windows[at]) and not is_long_enough(windows[at].period, min_days)
  }

  claim if min_days == 1 { not result }

  window = windows[at]
  if not window.standing.status.is_on_offer() { return false }
  if not is_too_short(window.period, min_days) { return false }
  (first, last) = run_around(windows, at)
  run = Period { first: windows[first].period.first, last: windows[last].period.last }
  is_too_short(run, min_days)
}

fn is_too_short(period: Period, min_days: MinDays) -> Bool {
  not period.is_perpetual() and period.last - period.first + 1 < min_days
}

// Returns the first and last positions of the unbroken run of windows on offer that has this one.
fn run_around(windows: [Window], at: Size) -> (Size, Size) {
  require at < windows.size and windows[at].standing.status.is_on_offer()
  claim result.0 <= at <= result.1 and is_run(windows, result.0, result.1)

  var first = at, last = at
  while first > 0 and windows[first - 1].standing.status.is_on_offer() { first -= 1 }
  while last + 1 < windows.size and windows[last + 1].standing.status.is_on_offer() { last += 1 }
  (first, last)
}

// A long enough license falls within the period, and each country can be sold on all of its days.
pub spec fn can_be_licensed(
  license: Period,
  clauses: [Clause],
  countries: [Id],
  language: Id,
  medium: Id,
  period: Period,
  min_days: Int,
) -> Bool {
  period.first <= license.first
    and license.last <= period.last
    and is_long_enough(license, min_days)
    and every day: Day {
      if license.has(day) { is_sellable_on(day, clauses, countries, language, medium) }
    }
}

pub spec fn is_sellable_on(
  day: Day,
  clauses: [Clause],
  countries: [Id],
  language: Id,
  medium: Id,
) -> Bool {
  every country in countries {
    rights.is_sellable(clauses, Right { country, language, medium, day })
  }
}

// A window on offer is a scrap just if no license that can be sold has any of its days.
pub proof fn scraps_are_what_cannot_be_sold(
  windows: [Window],
  clauses: [Clause],
  countries: [Id],
  language: Id,
  medium: Id,
  period: Period,
  at: Size,
  min_days: MinDays,
) {
  require availability.are_true(windows, clauses, countries, language, medium, period)
  require countries.size > 0 and at < windows.size and is_offered(windows[at])
  claim is_scrap(windows, at, min_days) == not any license: Period {
    can_be_licensed(license, clauses, countries, language, medium, period, min_days)
      and license.first <= windows[at].period.last
      and windows[at].period.first <= license.last
  }

  offered_is_sellable(windows, clauses, countries, language, medium, period)
  (first, last) = run_around(windows, at)

  // The run starts within the period.
  are_in_order(windows, period, 0, first)

  // It ends within it too. The prover doesn't need this step, but a reader needs both ends.
  are_in_order(windows, period, last, windows.size - 1)

  // It has the window's days, and each of its days is in one of its windows.
  are_in_order(windows, period, first, at)
  are_in_order(windows, period, at, last)
  leave_no_gap(windows, period, first, last)

  // The whole run can be sold as one license, if it's long enough.
  run = Period { first: windows[first].period.first, last: windows[last].period.last }
  prove can_be_licensed(run, clauses, countries, language, medium, period, min_days)
    == is_long_enough(run, min_days)

  // No license can start before it.
  prove if first > 0 {
    not is_sellable_on(run.first - 1, clauses, countries, language, medium)
  }

  // Nor can one end after it.
  prove if last < windows.size - 1 {
    not is_sellable_on(run.last + 1, clauses, countries, language, medium)
  }
}
