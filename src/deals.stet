// Finds what stands in the way of a deal, for one title.

import ./conflicts { Extent, Lack }
import ./rights { Clause, Contract, Kind }

pub table Sale | kind: Kind {
  exclusive    | :exclusive
  nonexclusive | :nonexclusive
}

pub data Deal { sale: Sale, extent: Extent }

// A row is given by its position among the title's clauses.
pub type Reason = row(Size) | lack(Lack)

// Some of a deal's rights, and one reason why they can't be sold.
pub data Obstacle { reason: Reason, extent: Extent }

// The deal can be sold if there are none. Holdbacks come first, then grants, then what we lack.
pub fn obstacles(clauses: [Clause], deal: Deal) -> List<Obstacle> {
  rows_in_the_way(clauses, deal) + lacks(clauses, deal)
}

fn rows_in_the_way(clauses: [Clause], deal: Deal) -> List<Obstacle> {
  grant = deal.as_grant()
  var rows = List<Size>()
  for at, row in clauses {
    if conflicts.overlaps(row, grant) and stops(row.contract.kind, deal.sale) { rows.push(at) }
  }

  rows.sort_by(at => (clauses[at].contract.kind is not :holdback, clauses[at].line))
  rows.map(at => Obstacle { reason: :row(at), extent: conflicts.overlap(clauses[at], grant) })
}

table stops(row: Kind, sale: Sale) -> Bool {
  :holdback or :exclusive                     | _             => true
  :nonexclusive                               | :exclusive    => true
  :nonexclusive                               | :nonexclusive => false
  :owned_exclusively or :owned_nonexclusively | _             => false
}

// These are split and ordered just as the conflicts would be if the deal were a grant.
fn lacks(clauses: [Clause], deal: Deal) -> List<Obstacle> {
  owned = clauses.filter(row => row.contract.kind.is_owned())
  found = conflicts.overreaches(owned + [deal.as_grant()])
  found.map(overreach => Obstacle { reason: :lack(overreach.lack), extent: overreach.extent })
}

// Only its kind and its rights mean anything, since the deal isn't in a file.
fn Deal.as_grant(self) -> Clause {
  Clause {
    contract: Frozen.of(Contract { kind: @sale.kind, name: "" }),
    line: 0,
    countries: @extent.countries,
    languages: @extent.languages,
    media: @extent.media,
    period: @extent.period,
  }
}
