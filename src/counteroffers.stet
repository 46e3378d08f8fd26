// Finds the nearest deals that can be sold, by changing one thing in a deal that can't.

part counteroffers_proof

import bitset { BitSet }
import ./deals { Deal, Obstacle }
import ./rights { Clause, Day, Extent, Id, Period, Right, is_within }
import ./subtraction

pub data Counteroffers { only_in: BitSet?, shorter: Period?, later: Period? }

// The rest of the deal can be sold in this country.
pub spec fn sells_in(clauses: [Clause], deal: Deal, country: Id) -> Bool {
  every right: Right {
    if right.country == country and rights.is_in(deal.extent, right) {
      deals.is_clear(clauses, deal.sale, deal.buyer, right)
    }
  }
}

// The deal can be sold with these days in place of its own.
pub spec fn sells_during(clauses: [Clause], deal: Deal, period: Period) -> Bool {
  opaque
  deals.can_be_sold(clauses, Deal { ..deal, extent: Extent { ..deal.extent, period } })
}

// A perpetual run is longer than any that ends, and the earlier of two equal runs is the better.
pub spec fn is_no_worse(run: Period, other: Period) -> Bool {
  if other.last == rights.last_day { return run.last == other.last and run.first <= other.first }
  run.last == rights.last_day
    or run.last - run.first > other.last - other.first
    or (run.last - run.first == other.last - other.first and run.first <= other.first)
}

// It starts later, and has the same number of days or stays perpetual.
pub spec fn is_postponed(moved: Period, period: Period) -> Bool {
  moved.first > period.first
    and if period.last == rights.last_day {
      moved.last == rights.last_day
    } else {
      moved.last - moved.first == period.last - period.first
    }
}

pub spec fn is_only_in(offer: BitSet?, clauses: [Clause], deal: Deal) -> Bool {
  (if offer is some(countries) { not countries.is_empty() }) and every id: Id {
    (offer is some(countries) and countries.has(id))
      == (deal.extent.countries.has(id) and sells_in(clauses, deal, id))
  }
}

pub spec fn is_shorter(offer: Period?, clauses: [Clause], deal: Deal) -> Bool {
  asked = deal.extent.period
  (if offer is some(run) { is_within(run, asked) and sells_during(clauses, deal, run) })
    and every other: Period {
      if is_within(other, asked) and sells_during(clauses, deal, other) {
        offer is some(run) and is_no_worse(run, other)
      }
    }
}

pub spec fn is_later(offer: Period?, clauses: [Clause], deal: Deal) -> Bool {
  asked = deal.extent.period
  (if offer is some(moved) {
    is_postponed(moved, asked) and sells_during(clauses, deal, moved)
  })
    and every other: Period {
      if is_postponed(other, asked) and sells_during(clauses, deal, other) {
        offer is some(moved) and moved.first <= other.first
      }
    }
}

pub fn find(clauses: [Clause], deal: Deal) -> Counteroffers {
  proved require not deals.can_be_sold(clauses, deal)
  claim is_only_in(result.only_in, clauses, deal)
  claim is_shorter(result.shorter, clauses, deal)
  claim is_later(result.later, clauses, deal)

  asked = deal.extent.period
  obstacles = deals.obstacles(clauses, deal)
  proof obstacles_rule_out_countries(obstacles, clauses, deal)

  // A later deal can meet obstacles that this one doesn't.
  onward = Period { first: asked.first, last: rights.last_day }
  extended = Deal { ..deal, extent: Extent { ..deal.extent, period: onward } }
  ahead = deals.obstacles(clauses, extended)
  proof obstacles_rule_out_days(obstacles, clauses, deal, asked)
  proof obstacles_rule_out_days(ahead, clauses, deal, onward)

  Counteroffers {
    only_in: clear_countries(obstacles, deal.extent.countries),
    shorter: longest(clear_runs(obstacles, asked)),
    later: earliest_fit(clear_runs(ahead, onward), asked),
  }
}

fn clear_countries(obstacles: [Obstacle], countries: BitSet) -> BitSet? {
  claim if result is some(clear) { not clear.is_empty() }
  claim every id: Id {
    (result is some(clear) and clear.has(id))
      == (countries.has(id)
        and every obstacle in obstacles { not obstacle.extent.countries.has(id) })
  }

  var left = copy countries
  for obstacle in obstacles { left.remove_all(obstacle.extent.countries) }
  if left.is_empty() { none } else { left }
}

// Returns the runs of days between the obstacles.
fn clear_runs(obstacles: [Obstacle], period: Period) -> List<Period> {
  claim every run in result { is_within(run, period) and avoids(run, obstacles) }
  claim every other: Period {
    if is_within(other, period) and avoids(other, obstacles) {
      any run in result { is_within(other, run) }
    }
  }

  subtraction.days_left(period, obstacles.map(obstacle => obstacle.extent.period))
}

// A perpetual run is longer than any other, and the earliest wins a tie.
fn longest(runs: [Period]) -> Period? {
  claim if result is some(best) { runs.has(best) }
  claim every run in runs { result is some(best) and is_no_worse(best, run) }

  runs.max_by(run => (run.is_perpetual(), run.last - run.first, -run.first))
}

// Moves the period to the start of the earliest run that has room for it.
fn earliest_fit(runs: [Period], period: Period) -> Period? {
  roomy = runs.filter(run => end_if_moved(period, run.first) <= run.last)
  run = try roomy.min_by(each => each.first)
  Period { first: run.first, last: end_if_moved(period, run.first) }
}

// This can be past the last day that there is.
fn end_if_moved(period: Period, first: Day) -> Int {
  if period.is_perpetual() { period.last } else { first + period.last - period.first }
}
