// What the contracts say about a title.

import bitset { BitSet }
import time

// A country, a language or a medium, by its position among the names of its kind.
pub type Id = Size

pub type Day = time.DayNumber

pub const first_day: Day = -719_528  // 0000-01-01
pub const last_day: Day = 2_932_896  // 9999-12-31, which is where a perpetual right ends.

// Both ends are included.
pub data Period { first: Day, last: Day } where first <= last

pub const all_time = Period { first: first_day, last: last_day }

pub fn Period.has(self, day: Int) -> Bool { @first <= day <= @last }

pub fn Period.is_perpetual(self) -> Bool { @last == last_day }

// The last two are grants.
pub type Kind = owned_exclusively | owned_nonexclusively | holdback | exclusive | nonexclusive

pub fn Kind.is_owned(self) -> Bool { self is :owned_exclusively | :owned_nonexclusively }

// Only a grant has a buyer. For the other kinds it's empty.
pub data Contract { kind: Kind, name: Text, buyer: Text = "" }

// One row of a file. It covers every combination of its countries, languages, media and days.
pub data Clause {
  contract: Frozen<Contract>,  // Shared, since thousands of windows may name it.
  line: Size,
  countries: BitSet,
  languages: BitSet,
  media: BitSet,
  period: Period,
}

// The smallest thing that can be sold. The rules of the trade are stated below in these terms.
pub data Right { country: Id, language: Id, medium: Id, day: Day }

pub spec fn covers(clause: Clause, right: Right) -> Bool {
  clause.countries.has(right.country)
    and clause.languages.has(right.language)
    and clause.media.has(right.medium)
    and clause.period.first <= right.day <= clause.period.last
}

pub spec fn is_under(clauses: [Clause], kind: Kind, right: Right) -> Bool {
  any clause in clauses { clause.contract.kind == kind and covers(clause, right) }
}

pub spec fn is_owned(clauses: [Clause], right: Right) -> Bool {
  is_under(clauses, :owned_exclusively, right) or is_under(clauses, :owned_nonexclusively, right)
}

pub spec fn lacks_exclusivity(clauses: [Clause], right: Right) -> Bool {
  is_owned(clauses, right) and not is_under(clauses, :owned_exclusively, right)
}

pub spec fn is_sellable(clauses: [Clause], right: Right) -> Bool {
  is_owned(clauses, right)
    and not is_under(clauses, :holdback, right)
    and not is_under(clauses, :exclusive, right)
}

pub spec fn is_sellable_exclusively(clauses: [Clause], right: Right) -> Bool {
  is_sellable(clauses, right)
    and is_under(clauses, :owned_exclusively, right)
    and not is_under(clauses, :nonexclusive, right)
}

pub spec fn is_in_the_way(clauses: [Clause], contract: Frozen<Contract>, right: Right) -> Bool {
  not contract.kind.is_owned()
    and any clause in clauses { clause.contract == contract and covers(clause, right) }
}
