// Shows that a deal is judged by the same rules as the conflicts and the report.

part of deals

// The deal as a row of grants.csv, under a new contract name. If it names no buyer, that's new too.
pub spec fn is_signed_as(grant: Clause, deal: Deal, clauses: [Clause]) -> Bool {
  signed = grant.contract
  signed.kind == (if deal.sale is :exclusive { Kind.exclusive } else { Kind.nonexclusive })
    and (every right: Right {
      rights.covers(grant, right) == rights.is_in(deal.extent, right)
    })
    and (every row in clauses { names.key(row.contract.name) != names.key(signed.name) })
    and match deal.buyer {
      some(buyer) => names.key(buyer) == names.key(signed.buyer)
      none => every row in clauses { not is_granted_to(row.contract, signed.buyer) }
    }
}

// A deal can be sold if, and only if, signing it would bring no conflict that names it.
pub proof fn sold_deal_brings_no_conflict(clauses: [Clause], deal: Deal, grant: Clause) {
  require is_signed_as(grant, deal, clauses)
  claim can_be_sold(clauses, deal)
    == ((every row in clauses { not conflicts.contradict(row, grant) }) and every lack: Lack {
      every right: Right {
        not conflicts.is_overreach(clauses + [grant], clauses.size, lack, right)
      }
    })
}

// A new buyer can have just what the report offers.
pub proof fn new_buyer_gets_what_is_offered(clauses: [Clause], right: Right) {
  claim is_clear(clauses, :nonexclusive, none, right) == rights.is_sellable(clauses, right)
  claim is_clear(clauses, :exclusive, none, right) == rights.is_sellable_exclusively(clauses, right)
}

// A proof's lists can be any length, but a `Reason` holds a Size.
const max_size = 1 << 56

// Returns a reason why the right can't be sold, if it can't.
spec fn first_reason(clauses: [Clause], deal: Deal, right: Right) -> Reason {
  found = clauses.find_where(
    row => rights.covers(row, right) and rules_out(row.contract, deal.sale, deal.buyer)
  )
  if found is some(at) and at <= max_size { return :row(at) }
  if rights.is_owned(clauses, right) { :lack(:exclusivity) } else { :lack(:ownership) }
}

proof fn reasons_cover_the_unsellable(found: [Obstacle], clauses: [Clause], deal: Deal) {
  require clauses.size <= max_size and has_every_reason(found, clauses, deal)
  claim cover_the_unsellable(found, clauses, deal)

  prove every right: Right {
    if rights.is_in(deal.extent, right) and not is_clear(clauses, deal.sale, deal.buyer, right) {
      any obstacle in found { rights.is_in(obstacle.extent, right) }
    }
  } by {
    reason = first_reason(clauses, deal, right)
    prove is_reason(clauses, deal, reason, right)
  }

  prove every obstacle in found {
    every right: Right {
      if rights.is_in(obstacle.extent, right) { is_shown(found, obstacle.reason, right) }
    }
  }
}
