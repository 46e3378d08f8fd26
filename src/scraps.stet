// Finds the windows that are on offer, but in which no license is long enough to sell.

import ./rights { Period }
import ./timeline { Window }

// The fewest days that a buyer will take.
pub type MinDays = Int where 1 <= it <= 100_000

// A license may span several windows, so a short one is judged with its neighbors on offer.
pub fn is_scrap(windows: [Window], at: Size, min_days: MinDays) -> Bool {
  window = windows[at]
  window.standing.status.is_on_offer()
    and is_too_short(window.period, min_days)
    and is_too_short(run_around(windows, at), min_days)
}

fn is_too_short(period: Period, min_days: MinDays) -> Bool {
  not period.is_perpetual() and period.last - period.first + 1 < min_days
}

// Returns the unbroken run of days on offer that this window is part of.
fn run_around(windows: [Window], at: Size) -> Period {
  var first = at, last = at
  while first > 0 and windows[first - 1].standing.status.is_on_offer() { first -= 1 }
  while last + 1 < windows.size and windows[last + 1].standing.status.is_on_offer() { last += 1 }
  Period { first: windows[first].period.first, last: windows[last].period.last }
}
