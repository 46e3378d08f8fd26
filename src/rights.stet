// What the contracts say about a title.

import bitset { BitSet }
import time

// A country, a language or a medium, by its position among the names of its kind.
pub type Id = Size

pub type Day = time.DayNumber

pub const first_day: Day = -719_528  // 0000-01-01
pub const last_day: Day = 2_932_896  // 9999-12-31, which is where a perpetual right ends.

// Both ends are included.
pub data Period { first: Day, last: Day } where first <= last

pub fn Period.has(self, day: Int) -> Bool { @first <= day <= @last }

pub fn Period.is_perpetual(self) -> Bool { @last == last_day }

pub spec fn is_within(run: Period, period: Period) -> Bool {
  period.first <= run.first and run.last <= period.last
}

// The last two are grants.
pub type Kind = owned_exclusively | owned_nonexclusively | holdback | exclusive | nonexclusive

pub fn Kind.is_owned(self) -> Bool { self is :owned_exclusively | :owned_nonexclusively }

// Only a grant has a buyer. For the other kinds it's empty.
pub data Contract { kind: Kind, name: Text, buyer: Text = "" }

// A set of rights: every combination of its countries, languages, media and days.
pub data Extent { countries: BitSet, languages: BitSet, media: BitSet, period: Period }
  where not countries.is_empty() and not languages.is_empty() and not media.is_empty()

// One row of a file.
pub data Clause {
  contract: Frozen<Contract>,  // Shared, since thousands of windows may name it.
  line: Size,
  extent: Extent,
}

// The smallest thing that can be sold. The rules of the trade are stated below in these terms.
pub data Right { country: Id, language: Id, medium: Id, day: Day }

pub spec fn is_in(extent: Extent, right: Right) -> Bool {
  extent.countries.has(right.country)
    and extent.languages.has(right.language)
    and extent.media.has(right.medium)
    and extent.period.first <= right.day <= extent.period.last
}

pub spec fn is_in_any(extents: [Extent], right: Right) -> Bool {
  any extent in extents { is_in(extent, right) }
}

pub spec fn covers(clause: Clause, right: Right) -> Bool { is_in(clause.extent, right) }

pub spec fn is_under(clauses: [Clause], kind: Kind, right: Right) -> Bool {
  any clause in clauses { clause.contract.kind == kind and covers(clause, right) }
}

pub spec fn is_owned(clauses: [Clause], right: Right) -> Bool {
  is_under(clauses, :owned_exclusively, right) or is_under(clauses, :owned_nonexclusively, right)
}

pub spec fn lacks_exclusivity(clauses: [Clause], right: Right) -> Bool {
  is_owned(clauses, right) and not is_under(clauses, :owned_exclusively, right)
}

pub spec fn is_sellable(clauses: [Clause], right: Right) -> Bool {
  is_owned(clauses, right)
    and not is_under(clauses, :holdback, right)
    and not is_under(clauses, :exclusive, right)
}

pub spec fn is_sellable_exclusively(clauses: [Clause], right: Right) -> Bool {
  is_sellable(clauses, right)
    and is_under(clauses, :owned_exclusively, right)
    and not is_under(clauses, :nonexclusive, right)
}

pub spec fn is_in_the_way(clauses: [Clause], contract: Frozen<Contract>, right: Right) -> Bool {
  not contract.kind.is_owned()
    and any clause in clauses { clause.contract == contract and covers(clause, right) }
}

pub spec fn share_a_right(a: Extent, b: Extent) -> Bool {
  any right: Right { is_in(a, right) and is_in(b, right) }
}

pub fn overlaps(a: Extent, b: Extent) -> Bool {
  claim result == share_a_right(a, b)

  // Any names that they have in common make such a right, on the later of their first days.
  spec day = max(a.period.first, b.period.first)
  prove every country: Id {
    every language: Id {
      every medium: Id {
        right = Right { country, language, medium, day }
        if is_in(a, right) and is_in(b, right) { share_a_right(a, b) }
      }
    }
  }

  a.period.first <= b.period.last
    and b.period.first <= a.period.last
    and a.countries.has_any(b.countries)
    and a.languages.has_any(b.languages)
    and a.media.has_any(b.media)
}

pub fn overlap(a: Extent, b: Extent) -> Extent {
  require overlaps(a, b)
  claim every right: Right {
    is_in(result, right) == (is_in(a, right) and is_in(b, right))
  }

  Extent {
    countries: intersection(a.countries, b.countries),
    languages: intersection(a.languages, b.languages),
    media: intersection(a.media, b.media),
    period: Period {
      first: max(a.period.first, b.period.first),
      last: min(a.period.last, b.period.last),
    },
  }
}

fn intersection(take a: BitSet, b: BitSet) -> BitSet {
  a.retain_all(b)
  a
}

// An extent has a right for each of its countries on each of its days.
pub proof fn has_a_right_at(extent: Extent, country: Id, day: Day) {
  require extent.countries.has(country) and extent.period.has(day)
  claim any right: Right {
    is_in(extent, right) and right.country == country and right.day == day
  }

  prove every language: Id {
    every medium: Id {
      if is_in(extent, Right { country, language, medium, day }) {
        any right: Right {
          is_in(extent, right) and right.country == country and right.day == day
        }
      }
    }
  }
}

pub proof fn has_a_right_on(extent: Extent, day: Day) {
  require extent.period.has(day)
  claim any right: Right { is_in(extent, right) and right.day == day }

  if extent.countries.first_from(0) is some(country) { has_a_right_at(extent, country, day) }
}
