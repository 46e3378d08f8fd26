// Subtracts grants and holdbacks from what's owned, for one territory, language and medium.

import ./rights { Clause, Contract, Day, Kind, Period }

// The clauses that cover one country in one language and medium, by their positions among the
// title's clauses. A territory has a stack for each of its countries, and may leave out repeats.
pub type Stack = List<Size>

pub type Status =
  | available  // It can be sold, exclusively or not.
  | nonexclusive_only
  | in_part_only  // Some of a group's countries can be sold, but not the group.
  | blocked
  | unowned

pub data Standing {
  status: Status,
  is_wholly_owned: Bool,
  lacks_exclusivity: Bool,  // One of its countries is owned, but only nonexclusively.
  blockers: List<Frozen<Contract>>,
}

pub data Window { period: Period, standing: Standing }

pub spec fn binds(clauses: [Clause], stack: [Size], kind: Kind, day: Day) -> Bool {
  any at in stack {
    at < clauses.size and clauses[at].contract.kind == kind and clauses[at].extent.period.has(day)
  }
}

pub spec fn is_owned(clauses: [Clause], stack: [Size], day: Day) -> Bool {
  binds(clauses, stack, :owned_exclusively, day)
    or binds(clauses, stack, :owned_nonexclusively, day)
}

pub spec fn lacks_exclusivity(clauses: [Clause], stack: [Size], day: Day) -> Bool {
  is_owned(clauses, stack, day) and not binds(clauses, stack, :owned_exclusively, day)
}

// Others have the right too, or may be given it by whoever we had it from.
pub spec fn is_shared(clauses: [Clause], stack: [Size], day: Day) -> Bool {
  binds(clauses, stack, :nonexclusive, day) or lacks_exclusivity(clauses, stack, day)
}

pub spec fn is_free(clauses: [Clause], stack: [Size], day: Day) -> Bool {
  is_owned(clauses, stack, day)
    and not binds(clauses, stack, :holdback, day)
    and not binds(clauses, stack, :exclusive, day)
}

pub spec fn is_blocker(
  clauses: [Clause],
  stack: [Size],
  contract: Frozen<Contract>,
  day: Day,
) -> Bool {
  not contract.kind.is_owned() and any at in stack {
    at < clauses.size and clauses[at].contract == contract and clauses[at].extent.period.has(day)
  }
}

pub spec fn is_status(status: Status, clauses: [Clause], stacks: [Stack], day: Day) -> Bool {
  all_free = every stack in stacks { is_free(clauses, stack, day) }
  any_free = any stack in stacks { is_free(clauses, stack, day) }
  any_shared = any stack in stacks { is_shared(clauses, stack, day) }
  any_owned = any stack in stacks { is_owned(clauses, stack, day) }
  match status {
    :available => all_free and not any_shared
    :nonexclusive_only => all_free and any_shared
    :in_part_only => any_free and not all_free
    :blocked => any_owned and not any_free
    :unowned => not any_owned
  }
}

pub spec fn are_blockers(
  blockers: [Frozen<Contract>],
  clauses: [Clause],
  stacks: [Stack],
  day: Day,
) -> Bool {
  every contract: Frozen<Contract> {
    blockers.has(contract) == any stack in stacks { is_blocker(clauses, stack, contract, day) }
  }
}

pub spec fn is_standing(standing: Standing, clauses: [Clause], stacks: [Stack], day: Day) -> Bool {
  opaque
  all_owned = every stack in stacks { is_owned(clauses, stack, day) }
  any_lacking = any stack in stacks { lacks_exclusivity(clauses, stack, day) }
  is_status(standing.status, clauses, stacks, day)
    and standing.is_wholly_owned == all_owned
    and standing.lacks_exclusivity == any_lacking
    and are_blockers(standing.blockers, clauses, stacks, day)
}

// The windows run from the first day to the last, with no gap and no overlap.
pub spec fn divides(found: [Window], first: Int, last: Int) -> Bool {
  if found.size == 0 { return last == first - 1 }
  found[0].period.first == first
    and found[found.size - 1].period.last == last
    and every at in 1..found.size { found[at].period.first == found[at - 1].period.last + 1 }
}

pub spec fn holds_throughout(window: Window, clauses: [Clause], stacks: [Stack]) -> Bool {
  every day: Day {
    if window.period.has(day) { is_standing(window.standing, clauses, stacks, day) }
  }
}

pub spec fn is_timeline(
  found: [Window],
  clauses: [Clause],
  stacks: [Stack],
  period: Period,
) -> Bool {
  opaque
  divides(found, period.first, period.last)
    and every window in found { holds_throughout(window, clauses, stacks) }
}

// Divides the period into windows, each as long as the territory's standing stays the same.
pub fn windows(clauses: [Clause], stacks: [Stack], period: Period) -> List<Window> {
  claim is_timeline(result, clauses, stacks, period)

  var found = List<Window>(), first = period.first
  loop {
    // The days before `first` are done.
    invariant period.has(first) and divides(found, period.first, first - 1)

    // Their windows are right.
    invariant every window in found { holds_throughout(window, clauses, stacks) }

    last = last_unchanged_day(clauses, stacks, Period { first, last: period.last })
    standing = standing_on(clauses, stacks, first)
    next = Window { period: Period { first, last }, standing }

    // No clause starts or ends inside the window, so its first day speaks for the rest.
    prove every day: Day {
      if first <= day <= last { is_standing(next.standing, clauses, stacks, day) }
    }

    extend(edit found, next)
    if last == period.last { return found }
    first = last + 1
  }
}

// Adds the next window, or lengthens the last one if they have the same standing.
fn extend(edit found: List<Window>, take next: Window) {
  if found.size > 0 and found[found.size - 1].standing == next.standing {
    found[found.size - 1].period.last = next.period.last
  } else {
    found.push(next)
  }
}

// The clause is in force on all of these days, or on none.
spec fn is_steady(clauses: [Clause], at: Size, first: Day, last: Day) -> Bool {
  if at >= clauses.size { return true }
  term = clauses[at].extent.period
  last < term.first or term.last < first or (term.first <= first and last <= term.last)
}

// Returns how far into the period the clauses in force stay those of its first day.
fn last_unchanged_day(clauses: [Clause], stacks: [Stack], period: Period) -> Day {
  claim period.has(result)
  claim every stack in stacks {
    every at in stack { is_steady(clauses, at, period.first, result) }
  }

  var last = period.last
  for stack in stacks {
    for at in stack {
      term = clauses[at].extent.period
      if term.first > period.first {
        last = min(last, term.first - 1)
      } else if term.last >= period.first {
        last = min(last, term.last)
      }
    }
  }

  last
}

fn standing_on(clauses: [Clause], stacks: [Stack], day: Day) -> Standing {
  claim is_standing(result, clauses, stacks, day)

  statuses = stacks.map(stack => country_status(clauses, stack, day))
  Standing {
    status: whole_status(statuses),
    is_wholly_owned: not statuses.has(:unowned),
    lacks_exclusivity: stacks.any(stack => ownership(clauses, stack, day) is :nonexclusive),
    blockers: blockers_on(clauses, stacks, day),
  }
}

fn country_status(clauses: [Clause], stack: Stack, day: Day) -> Status {
  claim result.is_on_offer() == is_free(clauses, stack, day)
  claim (result is :unowned) == not is_owned(clauses, stack, day)
  claim if result.is_on_offer() {
    (result is :nonexclusive_only) == is_shared(clauses, stack, day)
  }

  status_under(
    ownership(clauses, stack, day),
    is_in_force(clauses, stack, :holdback, day),
    is_in_force(clauses, stack, :exclusive, day),
    is_in_force(clauses, stack, :nonexclusive, day),
  )
}

type Ownership = unowned | nonexclusive | exclusive

fn ownership(clauses: [Clause], stack: Stack, day: Day) -> Ownership {
  if is_in_force(clauses, stack, :owned_exclusively, day) { return :exclusive }
  if is_in_force(clauses, stack, :owned_nonexclusively, day) { :nonexclusive } else { :unowned }
}

fn is_in_force(clauses: [Clause], stack: Stack, kind: Kind, day: Day) -> Bool {
  claim result == binds(clauses, stack, kind, day)

  stack.any(at => clauses[at].contract.kind == kind and clauses[at].extent.period.has(day))
}

table status_under(
  owned: Ownership,
  holdback: Bool,
  exclusive: Bool,
  nonexclusive: Bool,
) -> Status {
  :unowned      | _     | _     | _     => :unowned
  _             | true  | _     | _     => :blocked
  _             | false | true  | _     => :blocked
  :nonexclusive | false | false | _     => :nonexclusive_only
  :exclusive    | false | false | true  => :nonexclusive_only
  :exclusive    | false | false | false => :available
}

pub fn Status.is_on_offer(self) -> Bool { self is :available | :nonexclusive_only }

// A territory can be sold only in a way that each of its countries can.
fn whole_status(countries: [Status]) -> Status {
  if countries.all(status => status is :available) { return :available }
  if countries.all(status => status.is_on_offer()) { return :nonexclusive_only }
  if countries.any(status => status.is_on_offer()) { return :in_part_only }
  if countries.has(:blocked) { :blocked } else { :unowned }
}

fn blockers_on(clauses: [Clause], stacks: [Stack], day: Day) -> List<Frozen<Contract>> {
  claim are_blockers(result, clauses, stacks, day)

  var blockers = List<Frozen<Contract>>()
  for done, stack in stacks {
    invariant are_blockers(blockers, clauses, stacks[..done], day)

    for seen, at in stack {
      invariant every contract: Frozen<Contract> {
        blockers.has(contract)
          == (is_blocker(clauses, stack[..seen], contract, day)
            or any earlier in stacks[..done] { is_blocker(clauses, earlier, contract, day) })
      }

      clause = clauses[at]
      if not clause.contract.kind.is_owned() and clause.extent.period.has(day) {
        blockers.push(clause.contract)
      }
    }
  }

  blockers.sort_by(contract => (contract.name[..], Int(contract.kind), contract.buyer[..]))
  blockers.dedup()
  blockers
}
