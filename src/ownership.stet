// Works out what a grant or a deal promises that we don't have.

import ./rights { Clause, Extent, Kind, Right, is_in, is_in_any }
import ./shortcuts

// Only a right that's owned can lack exclusivity.
pub type Lack = ownership | exclusivity

// Some of the rights that were promised, and what they lack.
pub data Shortfall { lack: Lack, extent: Extent }

// The extents of a title's owned rows. They're gathered once, for all of its grants.
pub data Holdings { exclusive: List<Extent>, nonexclusive: List<Extent>, all: List<Extent> }

pub spec fn are_holdings(held: Holdings, clauses: [Clause]) -> Bool {
  every right: Right {
    is_in_any(held.exclusive, right) == rights.is_under(clauses, :owned_exclusively, right)
      and is_in_any(held.nonexclusive, right)
        == rights.is_under(clauses, :owned_nonexclusively, right)
      and is_in_any(held.all, right) == rights.is_owned(clauses, right)
  }
}

pub spec fn is_lacking(held: Holdings, is_exclusive: Bool, lack: Lack, right: Right) -> Bool {
  match lack {
    :ownership => not is_in_any(held.all, right)
    :exclusivity =>
      is_exclusive and is_in_any(held.all, right) and not is_in_any(held.exclusive, right)
  }
}

pub spec fn is_listed(found: [Shortfall], lack: Lack, right: Right) -> Bool {
  any shortfall in found { shortfall.lack == lack and is_in(shortfall.extent, right) }
}

pub fn holdings(clauses: [Clause]) -> Holdings {
  claim are_holdings(result, clauses)

  exclusive = extents_under(clauses, :owned_exclusively)
  nonexclusive = extents_under(clauses, :owned_nonexclusively)
  all = exclusive + nonexclusive
  Holdings { exclusive, nonexclusive, all }
}

fn extents_under(clauses: [Clause], kind: Kind) -> List<Extent> {
  claim every right: Right {
    is_in_any(result, right) == rights.is_under(clauses, kind, right)
  }

  var found = List<Extent>()
  for clause in clauses {
    if clause.contract.kind == kind { found.push(clause.extent) }
  }

  found
}

// Those that lack exclusivity come last, and only an exclusive promise has any.
pub fn shortfalls(held: Holdings, promised: Extent, is_exclusive: Bool) -> List<Shortfall> {
  proved require every right: Right {
    is_in_any(held.all, right)
      == (is_in_any(held.exclusive, right) or is_in_any(held.nonexclusive, right))
  }

  claim every lack: Lack {
    every right: Right {
      is_listed(result, lack, right)
        == (is_in(promised, right) and is_lacking(held, is_exclusive, lack, right))
    }
  }

  unowned = shortcuts.subtract(promised, held.all)
  var found = unowned.map(extent => Shortfall { lack: :ownership, extent })

  // Most promises meet no nonexclusive row, and needn't be gone through again.
  if is_exclusive and held.nonexclusive.any(extent => rights.overlaps(extent, promised)) {
    // What isn't owned at all is taken away too, since it's been listed already.
    shared = shortcuts.subtract(promised, held.exclusive + unowned)
    found.append(shared.map(extent => Shortfall { lack: :exclusivity, extent }))
  }

  found
}
