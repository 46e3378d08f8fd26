// Speeds up a subtraction by giving it less to do. A title may have an owned row for each of 250
// countries, and taking them all from each grant is slow.
//
// No shortcut may change a printed line. So the result has to be that of `subtraction.subtract`,
// extent for extent and in the same order. That it has the same rights is proved. That it's split
// and ordered in the same way is only tested, and rests on this: every country with something left
// still has its languages and media divided as they were, even by extents that take nothing from
// it.

import bitset { BitSet }
import ./rights { Extent, Id, Period, Right, is_in, is_in_any }
import ./subtraction

pub fn subtract(whole: Extent, taken: [Extent]) -> List<Extent> {
  claim subtraction.is_what_is_left(result, whole, taken)

  countries = countries_in_doubt(whole, taken)
  if countries.is_empty() { return [] }
  rest = Extent { ..whole, countries }

  // Pooling is only worth its cost if the countries would otherwise be worked out separately.
  is_split_by_country = taken.any(extent => {
    extent.countries.has_any(rest.countries) and not extent.countries.has_all(rest.countries)
  })

  if not is_split_by_country { return subtraction.subtract(rest, taken) }
  subtraction.subtract(rest, pooled(rest, taken))
}

// The first shortcut leaves out each country in which a single extent takes everything.
fn countries_in_doubt(whole: Extent, taken: [Extent]) -> BitSet {
  claim every id: Id {
    if result.has(id) { whole.countries.has(id) }
  }

  claim every right: Right {
    if is_in(whole, right) { result.has(right.country) or is_in_any(taken, right) }
  }

  var left = copy whole.countries
  for extent in taken {
    if extent.period.has(whole.period.first)
        and extent.period.has(whole.period.last)
        and extent.countries.has_any(left)
        and extent.languages.has_all(whole.languages)
        and extent.media.has_all(whole.media) {
      left.remove_all(extent.countries)
    }
  }

  left
}

// The second shortcut joins the extents that differ only in their countries, as far as the days of
// `whole` go. Those countries are then worked out together.
fn pooled(whole: Extent, taken: [Extent]) -> List<Extent> {
  claim every right: Right {
    if is_in(whole, right) { is_in_any(result, right) == is_in_any(taken, right) }
  }

  order = pooling_order(whole, taken)
  var pools = List<Extent>()
  for done, at in order {
    // Within `whole`, the pools have just the rights of the extents so far.
    invariant every right: Right {
      if is_in(whole, right) {
        is_in_any(pools, right) == any earlier in order[..done] { is_in(taken[earlier], right) }
      }
    }

    add_to_pools(edit pools, taken[at], whole.period)
  }

  pools
}

// Joins the extent to the last pool if it can, and otherwise starts a new one.
fn add_to_pools(edit pools: List<Extent>, extent: Extent, days: Period) {
  claim every right: Right {
    if days.has(right.day) {
      is_in_any(pools, right) == (is_in_any(old pools, right) or is_in(extent, right))
    }
  }

  period = trimmed(extent.period, days)
  if pools.last() is some(last)
      and last.period == period
      and are_same(last.languages, extent.languages)
      and are_same(last.media, extent.media) {
    // allow(slow-guard): The test that a set isn't empty stops at its first member.
    pools[pools.size - 1].countries.add_all(extent.countries)
  } else {
    pools.push(Extent { ..extent, period })
  }
}

// Returns the positions of the extents that matter, sorted so that those to be joined are
// neighbors.
//
// An extent with none of the countries or languages of `whole` divides nothing, so it's dropped.
// One with none of its media or days has to stay. It takes no right, but still divides the
// languages, which decides whether two countries share a line.
fn pooling_order(whole: Extent, taken: [Extent]) -> List<Size> {
  claim every at in result { at < taken.size }
  claim every at, extent in taken {
    if extent.countries.has_any(whole.countries) and extent.languages.has_any(whole.languages) {
      result.has(at)
    }
  }

  var order = List<Size>()
  for at, extent in taken {
    if extent.countries.has_any(whole.countries) and extent.languages.has_any(whole.languages) {
      order.push(at)
    }
  }

  order.sort_by(at => {
    days = trimmed(taken[at].period, whole.period)
    (days.first, days.last, taken[at].languages.key(), taken[at].media.key())
  })

  order
}

// `==` gives the same answer, but the proof of `add_to_pools` gets stuck on it. `has_all` tells the
// prover directly which members the sets have.
fn are_same(a: BitSet, b: BitSet) -> Bool { a.has_all(b) and b.has_all(a) }

// Cuts a period down to these days and one more on either side, so that periods that differ only
// further out become equal. The extra day is where one that lies wholly outside them ends up.
fn trimmed(period: Period, days: Period) -> Period {
  Period {
    first: period.first.clamp(days.first - 1, days.last + 1),
    last: period.last.clamp(days.first - 1, days.last + 1),
  }
}
