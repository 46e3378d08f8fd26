// Words sets of names, periods and contracts for the report.

import bitset { BitSet }
import time
import ./names { Names }
import ./rights { Contract, Period }

// A list of up to this many names is easier to read than one with "all" or "except".
const short_list = 3

// A plain "all" would seem to offer countries or languages that names.csv doesn't have.
const everything = "all listed"

// Returns a short list that stands for exactly these members, so a group that's only partly among
// them is never named without its exceptions.
pub fn of_set(known: Names, members: BitSet) -> Text {
  require not members.is_empty()

  plain = cover(known, members)
  if plain.size <= short_list { return plain.join("; ") }

  var best = plain.join("; "), fewest = plain.size
  for whole in known.groups + [names.Group { name: everything, members: known.everything() }] {
    if not whole.members.has_all(members) { continue }
    var missing = copy whole.members
    missing.remove_all(members)
    excepted = cover(known, missing)
    if excepted.size + 1 < fewest {
      fewest = excepted.size + 1
      best = if excepted.is_empty() {
        whole.name
      } else {
        "{whole.name} except {excepted.join("; ")}"
      }
    }
  }

  best
}

// Names the groups that are wholly among the members, largest first, and then what they leave.
fn cover(known: Names, members: BitSet) -> List<Text> {
  inside = known.groups.filter(group => members.has_all(group.members))
  var chosen = List<Text>(), left = copy members
  while inside.max_by(each => each.members.count_shared(left)) is some(group)
      and group.members.count_shared(left) >= 2 {
    chosen.push(group.name)
    left.remove_all(group.members)
  }

  chosen + left.list().map(id => known.singles[id])
}

pub fn of_period(period: Period) -> Text {
  end = if period.last == rights.last_day { "perpetual" } else { of_day(period.last) }
  "{of_day(period.first)} to {end}"
}

pub fn of_day(day: rights.Day) -> Text { "{time.Date.from_day_number(day)}" }

pub fn of_contract(contract: Contract) -> Text {
  match contract.kind {
    :owned | :holdback => "{contract.name} ({contract.kind.name})"
    :exclusive | :nonexclusive => "{contract.name} ({contract.kind.name} to {contract.buyer})"
  }
}
