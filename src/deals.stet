// Finds what stands in the way of a deal, for one title.

import ./conflicts { Extent, Lack }
import ./names
import ./rights { Clause, Contract, Kind }

pub table Sale | kind: Kind {
  exclusive    | :exclusive
  nonexclusive | :nonexclusive
}

// Without a name, the buyer is a new one.
pub data Deal { sale: Sale, buyer: Text? = none, extent: Extent }

// A row is given by its position among the title's clauses.
pub type Reason = row(Size) | lack(Lack)

// Some of a deal's rights, and one reason why they can't be sold.
pub data Obstacle { reason: Reason, extent: Extent }

// The deal can be sold if there are none. Holdbacks come first, then grants, then what we lack.
pub fn obstacles(clauses: [Clause], deal: Deal) -> List<Obstacle> {
  rows_in_the_way(clauses, deal) + lacks(clauses, deal)
}

fn rows_in_the_way(clauses: [Clause], deal: Deal) -> List<Obstacle> {
  in_the_way = overlapping(clauses, deal).filter(shared => {
    contract = clauses[shared.row].contract
    stops(contract.kind, deal.sale) and not is_buyers_grant(contract, deal)
  })

  in_the_way.map(shared => Obstacle { reason: :row(shared.row), extent: shared.extent })
}

// The rights that a row shares with a deal.
pub data Overlap { row: Size, extent: Extent }

// Returns what the deal's buyer has of it already.
pub fn already_sold(clauses: [Clause], deal: Deal) -> List<Overlap> {
  overlapping(clauses, deal).filter(shared => is_buyers_grant(clauses[shared.row].contract, deal))
}

// Holdbacks come before the other rows, and each by line.
fn overlapping(clauses: [Clause], deal: Deal) -> List<Overlap> {
  grant = deal.as_grant()
  var found = List<Overlap>()
  for row, clause in clauses {
    if conflicts.overlaps(clause, grant) {
      found.push(Overlap { row, extent: conflicts.overlap(clause, grant) })
    }
  }

  found.sort_by(shared => {
    (clauses[shared.row].contract.kind is not :holdback, clauses[shared.row].line)
  })

  found
}

fn is_buyers_grant(contract: Frozen<Contract>, deal: Deal) -> Bool {
  contract.kind is :exclusive | :nonexclusive
    and deal.buyer is some(buyer)
    and names.key(buyer) == names.key(contract.buyer)
}

table stops(row: Kind, sale: Sale) -> Bool {
  :holdback or :exclusive                     | _             => true
  :nonexclusive                               | :exclusive    => true
  :nonexclusive                               | :nonexclusive => false
  :owned_exclusively or :owned_nonexclusively | _             => false
}

// These are split and ordered just as the conflicts would be if the deal were a grant.
fn lacks(clauses: [Clause], deal: Deal) -> List<Obstacle> {
  owned = clauses.filter(row => row.contract.kind.is_owned())
  found = conflicts.overreaches(owned + [deal.as_grant()])
  found.map(overreach => Obstacle { reason: :lack(overreach.lack), extent: overreach.extent })
}

// Only its kind and its rights mean anything, since the deal isn't in a file.
fn Deal.as_grant(self) -> Clause {
  Clause {
    contract: Frozen.of(Contract { kind: @sale.kind, name: "" }),
    line: 0,
    countries: @extent.countries,
    languages: @extent.languages,
    media: @extent.media,
    period: @extent.period,
  }
}
