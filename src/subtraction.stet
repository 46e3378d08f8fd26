// Works out what's left of an extent when others are taken from it.

import ./rights { Period, is_within }

pub spec fn avoids(run: Period, taken: [Period]) -> Bool {
  every days in taken { run.last < days.first or days.last < run.first }
}

// Returns the unbroken runs of the period's days that aren't taken, in order.
pub fn days_left(period: Period, take taken: List<Period>) -> List<Period> {
  claim every run in result { is_within(run, period) and avoids(run, old taken) }
  claim every other: Period {
    if is_within(other, period) and avoids(other, old taken) {
      any run in result { is_within(other, run) }
    }
  }

  taken.sort_by(days => days.first)
  var runs = List<Period>(), first = period.first
  for done, days in taken {
    invariant period.has(first) and every earlier in taken[..done] { earlier.last < first }

    // The runs so far are clear, and they hold every clear run that starts before `first`.
    invariant every run in runs { is_within(run, period) and avoids(run, taken) }
    invariant every other: Period {
      if period.first <= other.first < first and avoids(other, taken) {
        any run in runs { is_within(other, run) }
      }
    }

    if days.first > period.last { break }
    if first < days.first { runs.push(Period { first, last: days.first - 1 }) }
    if days.last >= period.last { return runs }
    first = max(first, days.last + 1)
  }

  runs.push(Period { first, last: period.last })
  runs
}
