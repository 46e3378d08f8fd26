// What the contracts say about a title.

import bitset { BitSet }
import time

// A country, a language or a medium, by its position among the names of its kind.
pub type Id = Size

pub type Day = time.DayNumber

pub const first_day: Day = -719_528  // 0000-01-01
pub const last_day: Day = 2_932_896  // 9999-12-31, which is where a perpetual right ends.

// Both ends are included.
pub data Period { first: Day, last: Day } where first <= last

pub const all_time = Period { first: first_day, last: last_day }

pub fn Period.has(self, day: Int) -> Bool { @first <= day <= @last }

pub type Kind = owned | holdback | exclusive | nonexclusive

// Only a grant has a buyer. For the other kinds it's empty.
pub data Contract { kind: Kind, name: Text, buyer: Text = "" }

// One row of a file. It covers every combination of its countries, languages, media and days.
pub data Clause {
  contract: Contract,
  line: Size,
  countries: BitSet,
  languages: BitSet,
  media: BitSet,
  period: Period,
}
