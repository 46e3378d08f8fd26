// Finds the contracts of a title that contradict each other.

part conflicts_proof

import ./names
import ./ownership { Lack }
import ./rights { Clause, Contract, Extent, Right }

// A grant and a holdback or another grant that can't both be honored, by their positions among the
// title's clauses.
pub data Clash { first: Size, second: Size }

pub spec fn is_grant(contract: Frozen<Contract>) -> Bool {
  contract.kind is :exclusive | :nonexclusive
}

// A holdback rules out other contracts' grants, and an exclusive grant those to other buyers.
pub spec fn rules_out(promise: Frozen<Contract>, grant: Frozen<Contract>) -> Bool {
  is_grant(grant) and match promise.kind {
    :holdback => names.key(promise.name) != names.key(grant.name)
    :exclusive => names.key(promise.buyer) != names.key(grant.buyer)
    :owned_exclusively | :owned_nonexclusively | :nonexclusive => false
  }
}

pub spec fn contradict(a: Clause, b: Clause) -> Bool {
  opaque
  (rules_out(a.contract, b.contract) or rules_out(b.contract, a.contract))
    and rights.share_a_right(a.extent, b.extent)
}

// Every buyer can have what it was promised, and no promise to anyone else is broken. A grant
// gives way to its own contract's holdback.
pub spec fn can_be_honored(clauses: [Clause]) -> Bool {
  every grant in clauses {
    every right: Right {
      if is_grant(grant.contract) and rights.covers(grant, right) {
        can_deliver(clauses, grant.contract, right)
      }
    }
  }
}

pub spec fn can_deliver(clauses: [Clause], grant: Frozen<Contract>, right: Right) -> Bool {
  rights.is_owned(clauses, right)
    and (if grant.kind is :exclusive { rights.is_under(clauses, :owned_exclusively, right) })
    and (every other in clauses {
      if other.contract.kind is :holdback and rights.covers(other, right) {
        names.key(other.contract.name) == names.key(grant.name)
      }
    })
    and every other in clauses {
      if other.contract.kind is :exclusive and rights.covers(other, right) {
        names.key(other.contract.buyer) == names.key(grant.buyer)
      }
    }
}

// Each clause that contradicts `first`, comes after it and comes before `end`, has been found.
pub spec fn has_clashes_of(found: [Clash], clauses: [Clause], first: Size, end: Size) -> Bool {
  every second in first + 1..end {
    if second < clauses.size and contradict(clauses[first], clauses[second]) {
      any clash in found { clash.first == first and clash.second == second }
    }
  }
}

pub spec fn are_clashes(found: [Clash], clauses: [Clause]) -> Bool {
  (every clash in found {
    clash.first < clash.second < clauses.size
      and contradict(clauses[clash.first], clauses[clash.second])
  }) and every first in 0..clauses.size { has_clashes_of(found, clauses, first, clauses.size) }
}

pub data Conflicts { clashes: List<Clash>, overreaches: List<Overreach> }

pub fn find(clauses: [Clause]) -> Conflicts {
  claim (result.clashes.size + result.overreaches.size == 0) == can_be_honored(clauses)
  claim are_clashes(result.clashes, clauses) and are_overreaches(result.overreaches, clauses)

  found = Conflicts { clashes: clashes(clauses), overreaches: overreaches(clauses) }
  proof if found.clashes.first() is some(clash) { clash_breaks_a_promise(clauses, clash) }
  proof if found.overreaches.first() is some(overreach) {
    overreach_breaks_a_promise(clauses, overreach)
  }

  found
}

fn clashes(clauses: [Clause]) -> List<Clash> {
  claim are_clashes(result, clauses)

  var found = List<Clash>()
  for first in 0..clauses.size {
    for second in first + 1..clauses.size {
      if is_clash(clauses[first], clauses[second]) { found.push(Clash { first, second }) }
    }
  }

  found
}

fn is_clash(a: Clause, b: Clause) -> Bool {
  claim result == contradict(a, b)

  if a.contract.kind.is_owned() or b.contract.kind.is_owned() { return false }
  match (a.contract.kind, b.contract.kind) {
    (:holdback, :holdback) | (:nonexclusive, :nonexclusive) => false
    (:holdback, _) | (_, :holdback) => rights.overlaps(a.extent, b.extent)
      and names.key(a.contract.name) != names.key(b.contract.name)
    else => rights.overlaps(a.extent, b.extent)
      and names.key(a.contract.buyer) != names.key(b.contract.buyer)
  }
}

// Rights that were granted without being owned, or granted exclusively without being owned so.
// `grant` is a position among the title's clauses.
pub data Overreach { grant: Size, lack: Lack, extent: Extent }

pub spec fn is_overreach(clauses: [Clause], grant: Size, lack: Lack, right: Right) -> Bool {
  grant < clauses.size and rights.covers(clauses[grant], right) and match lack {
    :ownership => is_grant(clauses[grant].contract) and not rights.is_owned(clauses, right)
    :exclusivity =>
      clauses[grant].contract.kind is :exclusive and rights.lacks_exclusivity(clauses, right)
  }
}

pub spec fn is_flagged(found: [Overreach], grant: Size, lack: Lack, right: Right) -> Bool {
  any overreach in found {
    overreach.grant == grant and overreach.lack == lack and rights.is_in(overreach.extent, right)
  }
}

pub spec fn are_overreaches(found: [Overreach], clauses: [Clause]) -> Bool {
  every grant: Size {
    every lack: Lack {
      every right: Right {
        is_flagged(found, grant, lack, right) == is_overreach(clauses, grant, lack, right)
      }
    }
  }
}

// Those that lack exclusivity come last.
fn overreaches(clauses: [Clause]) -> List<Overreach> {
  claim are_overreaches(result, clauses)

  held = ownership.holdings(clauses)
  var found = List<Overreach>()
  for grant, clause in clauses {
    invariant every at: Size {
      every lack: Lack {
        every right: Right {
          is_flagged(found, at, lack, right)
            == (at < grant and is_overreach(clauses, at, lack, right))
        }
      }
    }

    if clause.contract.kind is not :exclusive | :nonexclusive { continue }
    is_exclusive = clause.contract.kind is :exclusive
    shortfalls = ownership.shortfalls(held, clause.extent, is_exclusive)
    found.append(shortfalls.map(one => Overreach { grant, lack: one.lack, extent: one.extent }))
  }

  found.sort_by(overreach => Int(overreach.lack))
  found
}
