// Finds the nearest deals that can be sold, by changing one thing in a deal that can't.

import bitset { BitSet }
import ./conflicts { Extent }
import ./deals { Deal, Obstacle }
import ./rights { Clause, Day, Period }

pub data Counteroffers { only_in: BitSet?, shorter: Period?, later: Period? }

pub fn find(clauses: [Clause], deal: Deal) -> Counteroffers {
  asked = deal.extent.period
  obstacles = deals.obstacles(clauses, deal)

  // A later deal can meet obstacles that this one doesn't.
  onward = Period { first: asked.first, last: rights.last_day }
  ahead =
    deals.obstacles(clauses, Deal { ..deal, extent: Extent { ..deal.extent, period: onward } })

  Counteroffers {
    only_in: clear_countries(obstacles, deal.extent.countries),
    shorter: longest(clear_runs(obstacles, asked)),
    later: earliest_fit(clear_runs(ahead, onward), asked),
  }
}

fn clear_countries(obstacles: [Obstacle], countries: BitSet) -> BitSet? {
  var left = copy countries
  for obstacle in obstacles { left.remove_all(obstacle.extent.countries) }
  if left.is_empty() { none } else { left }
}

// Returns the runs of days between the obstacles, which have to lie within the period.
fn clear_runs(obstacles: [Obstacle], period: Period) -> List<Period> {
  var blocked = obstacles.map(obstacle => obstacle.extent.period)
  blocked.sort_by(days => days.first)

  var runs = List<Period>(), first = period.first
  for days in blocked {
    if first < days.first { runs.push(Period { first, last: days.first - 1 }) }
    if days.last >= period.last { return runs }
    first = max(first, days.last + 1)
  }

  runs.push(Period { first, last: period.last })
  runs
}

// A perpetual run is longer than any other, and the earliest wins a tie.
fn longest(runs: [Period]) -> Period? {
  runs.max_by(run => (run.is_perpetual(), run.last - run.first, -run.first))
}

// Moves the period to the start of the earliest run that has room for it.
fn earliest_fit(runs: [Period], period: Period) -> Period? {
  roomy = runs.filter(run => end_if_moved(period, run.first) <= run.last)
  run = try roomy.min_by(each => each.first)
  Period { first: run.first, last: end_if_moved(period, run.first) }
}

// This can be past the last day that there is.
fn end_if_moved(period: Period, first: Day) -> Int {
  if period.is_perpetual() { period.last } else { first + period.last - period.first }
}
