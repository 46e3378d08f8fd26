// Finds what stands in the way of a deal, for one title.

part deals_proof

import ./conflicts
import ./names
import ./ownership { Lack }
import ./rights { Clause, Contract, Extent, Kind, Right }

pub type Sale = exclusive | nonexclusive

// Without a name, the buyer is a new one.
pub data Deal { sale: Sale, buyer: Text? = none, extent: Extent }

// A row is given by its position among the title's clauses.
pub type Reason = row(Size) | lack(Lack)

// Some of a deal's rights, and one reason why they can't be sold.
pub data Obstacle { reason: Reason, extent: Extent }

pub spec fn is_granted_to(contract: Frozen<Contract>, buyer: Text?) -> Bool {
  conflicts.is_grant(contract)
    and buyer is some(name)
    and names.key(name) == names.key(contract.buyer)
}

pub spec fn rules_out(contract: Frozen<Contract>, sale: Sale, buyer: Text?) -> Bool {
  match contract.kind {
    :holdback => true
    :exclusive => not is_granted_to(contract, buyer)
    :nonexclusive => sale is :exclusive and not is_granted_to(contract, buyer)
    :owned_exclusively | :owned_nonexclusively => false
  }
}

// The right can be sold in this way, to this buyer.
pub spec fn is_clear(clauses: [Clause], sale: Sale, buyer: Text?, right: Right) -> Bool {
  opaque
  rights.is_owned(clauses, right)
    and (if sale is :exclusive { rights.is_under(clauses, :owned_exclusively, right) })
    and every row in clauses {
      if rights.covers(row, right) { not rules_out(row.contract, sale, buyer) }
    }
}

pub spec fn can_be_sold(clauses: [Clause], deal: Deal) -> Bool {
  every right: Right {
    if rights.is_in(deal.extent, right) { is_clear(clauses, deal.sale, deal.buyer, right) }
  }
}

pub spec fn is_reason(clauses: [Clause], deal: Deal, reason: Reason, right: Right) -> Bool {
  rights.is_in(deal.extent, right) and match reason {
    :row(at) => at < clauses.size
      and rights.covers(clauses[at], right)
      and rules_out(clauses[at].contract, deal.sale, deal.buyer)
    :lack(:ownership) => not rights.is_owned(clauses, right)
    :lack(:exclusivity) => deal.sale is :exclusive and rights.lacks_exclusivity(clauses, right)
  }
}

pub spec fn is_shown(found: [Obstacle], reason: Reason, right: Right) -> Bool {
  any obstacle in found {
    obstacle.reason == reason and rights.is_in(obstacle.extent, right)
  }
}

// Each right is shown with every reason why it can't be sold, and with no other.
pub spec fn has_every_reason(found: [Obstacle], clauses: [Clause], deal: Deal) -> Bool {
  opaque
  every reason: Reason {
    every right: Right {
      is_shown(found, reason, right) == is_reason(clauses, deal, reason, right)
    }
  }
}

// Between them, the obstacles have just those of the deal's rights that can't be sold.
pub spec fn cover_the_unsellable(found: [Obstacle], clauses: [Clause], deal: Deal) -> Bool {
  every right: Right {
    (any obstacle in found { rights.is_in(obstacle.extent, right) })
      == (rights.is_in(deal.extent, right) and not is_clear(clauses, deal.sale, deal.buyer, right))
  }
}

// The deal can be sold if there are none. Holdbacks come first, then grants, then what we lack.
pub fn obstacles(clauses: [Clause], deal: Deal) -> List<Obstacle> {
  claim result.is_empty() == can_be_sold(clauses, deal)
  claim has_every_reason(result, clauses, deal) and cover_the_unsellable(result, clauses, deal)

  found = rows_in_the_way(clauses, deal) + lacks(clauses, deal)
  proof reasons_cover_the_unsellable(found, clauses, deal)
  proof if found.first() is some(obstacle) {
    rights.has_a_right_on(obstacle.extent, obstacle.extent.period.first)
  }

  found
}

fn rows_in_the_way(clauses: [Clause], deal: Deal) -> List<Obstacle> {
  claim every reason: Reason {
    every right: Right {
      is_shown(result, reason, right)
        == (reason is :row(_) and is_reason(clauses, deal, reason, right))
    }
  }

  in_the_way = overlapping(clauses, deal).filter(shared => {
    contract = clauses[shared.row].contract
    stops(contract.kind, deal.sale) and not is_buyers_grant(contract, deal)
  })

  in_the_way.map(shared => Obstacle { reason: :row(shared.row), extent: shared.extent })
}

// The rights that a row shares with a deal.
pub data Overlap { row: Size, extent: Extent }

pub spec fn is_shared(found: [Overlap], row: Size, right: Right) -> Bool {
  any shared in found { shared.row == row and rights.is_in(shared.extent, right) }
}

// Returns what the deal's buyer has of it already.
pub fn already_sold(clauses: [Clause], deal: Deal) -> List<Overlap> {
  claim every row: Size {
    every right: Right {
      is_shared(result, row, right)
        == (row < clauses.size
          and is_granted_to(clauses[row].contract, deal.buyer)
          and rights.covers(clauses[row], right)
          and rights.is_in(deal.extent, right))
    }
  }

  overlapping(clauses, deal).filter(shared => is_buyers_grant(clauses[shared.row].contract, deal))
}

// Holdbacks come before the other rows, and each by line.
fn overlapping(clauses: [Clause], deal: Deal) -> List<Overlap> {
  claim every row: Size {
    every right: Right {
      is_shared(result, row, right)
        == (row < clauses.size
          and rights.covers(clauses[row], right)
          and rights.is_in(deal.extent, right))
    }
  }

  var found = List<Overlap>()
  for row, clause in clauses {
    if rights.overlaps(clause.extent, deal.extent) {
      found.push(Overlap { row, extent: rights.overlap(clause.extent, deal.extent) })
    }
  }

  found.sort_by(shared => {
    (clauses[shared.row].contract.kind is not :holdback, clauses[shared.row].line)
  })

  found
}

fn is_buyers_grant(contract: Frozen<Contract>, deal: Deal) -> Bool {
  contract.kind is :exclusive | :nonexclusive
    and deal.buyer is some(buyer)
    and names.key(buyer) == names.key(contract.buyer)
}

table stops(row: Kind, sale: Sale) -> Bool {
  :holdback or :exclusive                     | _             => true
  :nonexclusive                               | :exclusive    => true
  :nonexclusive                               | :nonexclusive => false
  :owned_exclusively or :owned_nonexclusively | _             => false
}

// These are split and ordered just as the conflicts would be if the deal were a grant.
fn lacks(clauses: [Clause], deal: Deal) -> List<Obstacle> {
  claim every reason: Reason {
    every right: Right {
      is_shown(result, reason, right)
        == (reason is :lack(_) and is_reason(clauses, deal, reason, right))
    }
  }

  found = ownership.shortfalls(ownership.holdings(clauses), deal.extent, deal.sale is :exclusive)
  found.map(shortfall => Obstacle { reason: :lack(shortfall.lack), extent: shortfall.extent })
}
