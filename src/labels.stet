// Words sets of names, periods and contracts for the report.

import bitset { BitSet }
import time
import ./names { Group, NameList, Names }
import ./rights { Contract, Id, Period }

// A list of up to this many names is easier to read than one with "all" or "except".
const short_list = 3

pub fn of_set(known: Names, members: BitSet) -> Text {
  require not members.is_empty()

  short_list_of(known, members).text()
}

// Returns a short list that stands for exactly these members, so a group that's only partly among
// them is never named without its exceptions.
fn short_list_of(known: Names, members: BitSet) -> NameList {
  require known.kind is not :title
  claim every id: Id { known.is_listed(result, id) == members.has(id) }

  proof names.names_are_unambiguous(known)
  var best = NameList { included: cover(known, members), excepted: [] }
  if best.included.size <= short_list { return best }

  for whole in known.groups + [Group { name: names.all_listed, members: known.everything() }] {
    // A shorter list only ever replaces one that means the same.
    invariant every id: Id { known.is_listed(best, id) == members.has(id) }

    if not whole.members.has_all(members) { continue }
    var missing = copy whole.members
    missing.remove_all(members)
    excepted = cover(known, missing)
    if 1 + excepted.size < best.included.size + best.excepted.size {
      best = NameList { included: [whole.name], excepted }
    }
  }

  best
}

// Names the groups that are wholly among the members, largest first, and then what they leave.
fn cover(known: Names, members: BitSet) -> List<Text> {
  require known.kind is not :title
  claim every id: Id { known.any_includes(result, id) == members.has(id) }

  proof names.names_are_unambiguous(known)
  inside = known.groups.filter(group => members.has_all(group.members))
  var chosen = List<Text>(), left = copy members
  while inside.max_by(each => each.members.count_shared(left)) is some(group)
      and group.members.count_shared(left) >= 2 {
    invariant every id: Id {
      (known.any_includes(chosen, id) or left.has(id)) == members.has(id)
    }

    chosen.push(group.name)
    left.remove_all(group.members)
  }

  chosen + left.list().map(id => known.singles[id])
}

pub fn of_period(period: Period) -> Text {
  end = if period.is_perpetual() { "perpetual" } else { of_day(period.last) }
  "{of_day(period.first)} to {end}"
}

pub fn of_day(day: rights.Day) -> Text { "{time.Date.from_day_number(day)}" }

pub fn of_contract(contract: Frozen<Contract>) -> Text {
  match contract.kind {
    :owned_exclusively | :owned_nonexclusively => "{contract.name} (owned)"
    :holdback => "{contract.name} (holdback)"
    :exclusive | :nonexclusive => "{contract.name} ({contract.kind.name} to {contract.buyer})"
  }
}
