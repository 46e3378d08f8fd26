// Subtracts grants and holdbacks from what's owned, for one territory, language and medium.

import ./rights { Clause, Contract, Day, Kind, Period }

// The clauses that cover one country in one language and medium, by their positions among the
// title's clauses. A territory has a stack for each of its countries, and may leave out repeats.
pub type Stack = List<Size>

pub type Status =
  | available  // It can be sold, exclusively or not.
  | nonexclusive_only
  | in_part_only  // Some of a group's countries can be sold, but not the group.
  | blocked
  | unowned

pub data Standing { status: Status, is_wholly_owned: Bool, blockers: List<Contract> }

pub data Window { period: Period, standing: Standing }

// Divides the period into windows, each as long as the territory's standing stays the same.
pub fn windows(clauses: [Clause], stacks: [Stack], period: Period) -> List<Window> {
  var found = List<Window>(), first = period.first
  loop {
    last = last_unchanged_day(clauses, stacks, Period { first, last: period.last })
    standing = standing_on(clauses, stacks, first)
    extend(edit found, Window { period: Period { first, last }, standing })
    if last == period.last { return found }
    first = last + 1
  }
}

// Adds the next window, or lengthens the last one if they have the same standing.
fn extend(edit found: List<Window>, take next: Window) {
  if found.size > 0 and found[found.size - 1].standing == next.standing {
    found[found.size - 1].period.last = next.period.last
  } else {
    found.push(next)
  }
}

// Returns how far into the period the clauses in force stay those of its first day.
fn last_unchanged_day(clauses: [Clause], stacks: [Stack], period: Period) -> Day {
  var last = period.last
  for stack in stacks {
    for at in stack {
      term = clauses[at].period
      if term.first > period.first {
        last = min(last, term.first - 1)
      } else if term.last >= period.first {
        last = min(last, term.last)
      }
    }
  }

  last
}

fn standing_on(clauses: [Clause], stacks: [Stack], day: Day) -> Standing {
  statuses = stacks.map(stack => country_status(clauses, stack, day))
  Standing {
    status: whole_status(statuses),
    is_wholly_owned: not statuses.has(:unowned),
    blockers: blockers_on(clauses, stacks, day),
  }
}

fn country_status(clauses: [Clause], stack: Stack, day: Day) -> Status {
  status_under(
    is_in_force(clauses, stack, :owned, day),
    is_in_force(clauses, stack, :holdback, day),
    is_in_force(clauses, stack, :exclusive, day),
    is_in_force(clauses, stack, :nonexclusive, day),
  )
}

fn is_in_force(clauses: [Clause], stack: Stack, kind: Kind, day: Day) -> Bool {
  stack.any(at => clauses[at].contract.kind == kind and clauses[at].period.has(day))
}

table status_under(owned: Bool, holdback: Bool, exclusive: Bool, nonexclusive: Bool) -> Status {
  false | _     | _     | _     => :unowned
  true  | true  | _     | _     => :blocked
  true  | false | true  | _     => :blocked
  true  | false | false | true  => :nonexclusive_only
  true  | false | false | false => :available
}

fn Status.is_on_offer(self) -> Bool { self is :available | :nonexclusive_only }

// A territory can be sold only in a way that each of its countries can.
fn whole_status(countries: [Status]) -> Status {
  if countries.all(status => status is :available) { return :available }
  if countries.all(status => status.is_on_offer()) { return :nonexclusive_only }
  if countries.any(status => status.is_on_offer()) { return :in_part_only }
  if countries.has(:blocked) { :blocked } else { :unowned }
}

fn blockers_on(clauses: [Clause], stacks: [Stack], day: Day) -> List<Contract> {
  var blockers = List<Contract>()
  for stack in stacks {
    for at in stack {
      clause = clauses[at]
      if clause.contract.kind is not :owned and clause.period.has(day) {
        blockers.push(clause.contract)
      }
    }
  }

  blockers.sort_by(contract => (contract.name[..], Int(contract.kind), contract.buyer[..]))
  blockers.dedup()
  blockers
}
