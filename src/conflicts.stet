// Finds the contracts of a title that contradict each other.

part conflicts_proof

import bitset { BitSet }
import ./availability { ByLanguage, ByMedium, Query, Territory }
import ./names
import ./parts { Part }
import ./rights { Clause, Contract, Extent, Id, Period, Right, is_in_any }
import ./timeline { Window }

// A grant and a holdback or another grant that can't both be honored, by their positions among the
// title's clauses.
pub data Clash { first: Size, second: Size }

pub spec fn is_grant(contract: Frozen<Contract>) -> Bool {
  contract.kind is :exclusive | :nonexclusive
}

// A holdback rules out other contracts' grants, and an exclusive grant those to other buyers.
pub spec fn rules_out(promise: Frozen<Contract>, grant: Frozen<Contract>) -> Bool {
  is_grant(grant) and match promise.kind {
    :holdback => names.key(promise.name) != names.key(grant.name)
    :exclusive => names.key(promise.buyer) != names.key(grant.buyer)
    :owned_exclusively | :owned_nonexclusively | :nonexclusive => false
  }
}

pub spec fn contradict(a: Clause, b: Clause) -> Bool {
  opaque
  (rules_out(a.contract, b.contract) or rules_out(b.contract, a.contract))
    and rights.share_a_right(a.extent, b.extent)
}

// Every buyer can have what it was promised, and no promise to anyone else is broken. A grant
// gives way to its own contract's holdback.
pub spec fn can_be_honored(clauses: [Clause]) -> Bool {
  every grant in clauses {
    every right: Right {
      if is_grant(grant.contract) and rights.covers(grant, right) {
        can_deliver(clauses, grant.contract, right)
      }
    }
  }
}

pub spec fn can_deliver(clauses: [Clause], grant: Frozen<Contract>, right: Right) -> Bool {
  rights.is_owned(clauses, right)
    and (if grant.kind is :exclusive { rights.is_under(clauses, :owned_exclusively, right) })
    and (every other in clauses {
      if other.contract.kind is :holdback and rights.covers(other, right) {
        names.key(other.contract.name) == names.key(grant.name)
      }
    })
    and every other in clauses {
      if other.contract.kind is :exclusive and rights.covers(other, right) {
        names.key(other.contract.buyer) == names.key(grant.buyer)
      }
    }
}

// Each clause that contradicts `first`, comes after it and comes before `end`, has been found.
pub spec fn has_clashes_of(found: [Clash], clauses: [Clause], first: Size, end: Size) -> Bool {
  every second in first + 1..end {
    if second < clauses.size and contradict(clauses[first], clauses[second]) {
      any clash in found { clash.first == first and clash.second == second }
    }
  }
}

pub spec fn are_clashes(found: [Clash], clauses: [Clause]) -> Bool {
  (every clash in found {
    clash.first < clash.second < clauses.size
      and contradict(clauses[clash.first], clauses[clash.second])
  }) and every first in 0..clauses.size { has_clashes_of(found, clauses, first, clauses.size) }
}

pub data Conflicts { clashes: List<Clash>, overreaches: List<Overreach> }

pub fn find(clauses: [Clause]) -> Conflicts {
  claim (result.clashes.size + result.overreaches.size == 0) == can_be_honored(clauses)
  claim are_clashes(result.clashes, clauses) and are_overreaches(result.overreaches, clauses)

  found = Conflicts { clashes: clashes(clauses), overreaches: overreaches(clauses) }
  proof if found.clashes.first() is some(clash) { clash_breaks_a_promise(clauses, clash) }
  proof if found.overreaches.first() is some(overreach) {
    overreach_breaks_a_promise(clauses, overreach)
  }

  found
}

fn clashes(clauses: [Clause]) -> List<Clash> {
  claim are_clashes(result, clauses)

  var found = List<Clash>()
  for first in 0..clauses.size {
    for second in first + 1..clauses.size {
      if is_clash(clauses[first], clauses[second]) { found.push(Clash { first, second }) }
    }
  }

  found
}

fn is_clash(a: Clause, b: Clause) -> Bool {
  claim result == contradict(a, b)

  if a.contract.kind.is_owned() or b.contract.kind.is_owned() { return false }
  match (a.contract.kind, b.contract.kind) {
    (:holdback, :holdback) | (:nonexclusive, :nonexclusive) => false
    (:holdback, _) | (_, :holdback) => rights.overlaps(a.extent, b.extent)
      and names.key(a.contract.name) != names.key(b.contract.name)
    else => rights.overlaps(a.extent, b.extent)
      and names.key(a.contract.buyer) != names.key(b.contract.buyer)
  }
}

// What a grant promises that we don't have. Only a right that's owned can lack exclusivity.
pub type Lack = ownership | exclusivity

// Rights that were granted without being owned, or granted exclusively without being owned so.
// `grant` is a position among the title's clauses.
pub data Overreach { grant: Size, lack: Lack, extent: Extent }

pub spec fn is_overreach(clauses: [Clause], grant: Size, lack: Lack, right: Right) -> Bool {
  grant < clauses.size and rights.covers(clauses[grant], right) and match lack {
    :ownership => is_grant(clauses[grant].contract) and not rights.is_owned(clauses, right)
    :exclusivity =>
      clauses[grant].contract.kind is :exclusive and rights.lacks_exclusivity(clauses, right)
  }
}

pub spec fn is_flagged(found: [Overreach], grant: Size, lack: Lack, right: Right) -> Bool {
  any overreach in found {
    overreach.grant == grant and overreach.lack == lack and rights.is_in(overreach.extent, right)
  }
}

pub spec fn are_overreaches(found: [Overreach], clauses: [Clause]) -> Bool {
  every grant: Size {
    every lack: Lack {
      every right: Right {
        is_flagged(found, grant, lack, right) == is_overreach(clauses, grant, lack, right)
      }
    }
  }
}

// Those that lack exclusivity come last.
pub fn overreaches(clauses: [Clause]) -> List<Overreach> {
  claim are_overreaches(result, clauses)

  owned = clauses.filter(clause => clause.contract.kind.is_owned())
  of_one_kind = owned.map(row => Clause { ..row, contract: stand_in() })

  prove every right: Right {
    rights.is_owned(owned, right) == rights.is_owned(clauses, right)
  }

  var found = List<Overreach>()
  for grant, clause in clauses {
    invariant every at: Size {
      every lack: Lack {
        every right: Right {
          is_flagged(found, at, lack, right)
            == (at < grant and is_overreach(clauses, at, lack, right))
        }
      }
    }

    if clause.contract.kind is not :exclusive | :nonexclusive { continue }
    unowned = unowned_parts(of_one_kind, clause)
    prove every right: Right { is_in_any(unowned, right) == is_beyond(owned, clause, right) }
    prove every right: Right {
      is_in_any(unowned, right) == is_overreach(clauses, grant, :ownership, right)
    }

    found.append(unowned.map(extent => Overreach { grant, lack: :ownership, extent }))
    if clause.contract.kind is :exclusive {
      parts = parts_lacking_exclusivity(owned, clause, unowned)
      found.append(parts.map(extent => Overreach { grant, lack: :exclusivity, extent }))
    }
  }

  found.sort_by(overreach => Int(overreach.lack))
  found
}

// The rows given to `unowned_parts` have to be of one kind, or it splits a flag where they differ.
fn stand_in() -> Frozen<Contract> { Frozen.of(Contract { kind: :owned_exclusively, name: "" }) }

// Returns what's left of the grant without the exclusive rows, and without its `unowned` parts.
fn parts_lacking_exclusivity(owned: [Clause], grant: Clause, unowned: [Extent]) -> List<Extent> {
  claim if (every right: Right { is_in_any(unowned, right) == is_beyond(owned, grant, right) }) {
    every right: Right {
      is_in_any(result, right)
        == (rights.covers(grant, right) and rights.lacks_exclusivity(owned, right))
    }
  }

  // Most grants meet no such row, and needn't be gone through again.
  if not owned.any(
    row => row.contract.kind is :owned_nonexclusively and rights.overlaps(row.extent, grant.extent)
  ) {
    return []
  }

  exclusive = owned.filter(row => row.contract.kind is :owned_exclusively)
  flagged = unowned.map(extent => Clause { contract: stand_in(), line: grant.line, extent })
  unowned_parts(exclusive + flagged, grant)
}

// A title may have an owned row for each country, and subtracting them all from each grant is slow.
fn unowned_parts(owned: [Clause], grant: Clause) -> List<Extent> {
  proved require every row in owned { row.contract.kind.is_owned() }
  claim every right: Right { is_in_any(result, right) == is_beyond(owned, grant, right) }

  countries = countries_in_doubt(owned, grant)
  if countries.is_empty() { return [] }
  rest = Clause { ..grant, extent: Extent { ..grant.extent, countries } }
  is_split_by_country = owned.any(row => {
    row.extent.countries.has_any(rest.extent.countries)
      and not row.extent.countries.has_all(rest.extent.countries)
  })

  if is_split_by_country { subtract(pooled(owned, rest), rest) } else { subtract(owned, rest) }
}

// Leaves out the countries in which one row has all that's granted.
fn countries_in_doubt(owned: [Clause], grant: Clause) -> BitSet {
  claim every id: Id {
    if result.has(id) { grant.extent.countries.has(id) }
  }

  claim every right: Right {
    if rights.covers(grant, right) { result.has(right.country) or any_covers(owned, right) }
  }

  var left = copy grant.extent.countries
  for row in owned {
    if row.extent.period.has(grant.extent.period.first)
        and row.extent.period.has(grant.extent.period.last)
        and row.extent.countries.has_any(left)
        and row.extent.languages.has_all(grant.extent.languages)
        and row.extent.media.has_all(grant.extent.media) {
      left.remove_all(row.extent.countries)
    }
  }

  left
}

// Joins the rows that differ only in their countries, as far as the grant's days go.
fn pooled(owned: [Clause], grant: Clause) -> List<Clause> {
  claim every row in result { row.contract.kind is :owned_exclusively }
  claim every right: Right {
    if rights.covers(grant, right) { any_covers(result, right) == any_covers(owned, right) }
  }

  order = alike_together(owned, grant)
  var pools = List<Clause>()
  for done, at in order {
    // Within the grant, the pools cover just what the rows so far do.
    invariant every right: Right {
      if rights.covers(grant, right) {
        any_covers(pools, right)
          == any earlier in order[..done] { rights.covers(owned[earlier], right) }
      }
    }

    add_to_pools(edit pools, owned[at], grant.extent.period)
  }

  pools
}

// Returns the positions of the rows in the grant's countries and languages, with those that can be
// joined together.
fn alike_together(owned: [Clause], grant: Clause) -> List<Size> {
  claim every at in result { at < owned.size }
  claim every at, row in owned {
    if row.extent.countries.has_any(grant.extent.countries)
        and row.extent.languages.has_any(grant.extent.languages) {
      result.has(at)
    }
  }

  var order = List<Size>()
  for at, row in owned {
    if row.extent.countries.has_any(grant.extent.countries)
        and row.extent.languages.has_any(grant.extent.languages) {
      order.push(at)
    }
  }

  order.sort_by(at => {
    days = trimmed(owned[at].extent.period, grant.extent.period)
    (days.first, days.last, owned[at].extent.languages.key(), owned[at].extent.media.key())
  })

  order
}

fn add_to_pools(edit pools: List<Clause>, row: Clause, days: Period) {
  claim if (every pool in old pools { pool.contract.kind is :owned_exclusively }) {
    every pool in pools { pool.contract.kind is :owned_exclusively }
  }

  claim every right: Right {
    if days.has(right.day) {
      any_covers(pools, right) == (any_covers(old pools, right) or rights.covers(row, right))
    }
  }

  period = trimmed(row.extent.period, days)
  if pools.last() is some(last)
      and last.extent.period == period
      and are_same(last.extent.languages, row.extent.languages)
      and are_same(last.extent.media, row.extent.media) {
    pools[pools.size - 1].extent.countries.add_all(row.extent.countries)
  } else {
    pools.push(Clause { ..row, contract: stand_in(), extent: Extent { ..row.extent, period } })
  }
}

fn are_same(a: BitSet, b: BitSet) -> Bool { a.has_all(b) and b.has_all(a) }

// Has the same of these days as the period does, and at most one more on either side. A row outside
// them isn't dropped, since its languages and media have a say in which countries share a flag.
fn trimmed(period: Period, days: Period) -> Period {
  Period {
    first: period.first.clamp(days.first - 1, days.last + 1),
    last: period.last.clamp(days.first - 1, days.last + 1),
  }
}

fn subtract(owned: [Clause], grant: Clause) -> List<Extent> {
  claim every right: Right { is_in_any(result, right) == is_beyond(owned, grant, right) }

  granted_countries = grant.extent.countries.list()
  query = Query {
    territories: granted_countries.map(id => Territory { countries: [id] }),
    languages: grant.extent.languages.list(),
    media: grant.extent.media.list(),
    period: grant.extent.period,
  }

  answers = availability.by_territory(owned, query)
  prove every part in answers {
    every at in part.ids {
      every right: Right {
        if right.country == granted_countries[at] {
          shows_gap(part.answer, right) == is_beyond(owned, grant, right)
        }
      }
    }
  } by {
    shown_gap_is_unowned(part.answer, owned, query, right)
  }

  var parts = List<Extent>()
  for done, part in answers {
    invariant every right: Right {
      is_in_any(parts, right)
        == (is_beyond(owned, grant, right) and any earlier in answers[..done] {
          any at in earlier.ids { granted_countries[at] == right.country }
        })
    }

    countries = BitSet.of(part.ids.map(at => granted_countries[at]))
    parts.append(gaps(countries, part.answer))
  }

  parts
}

// Returns the windows in which these countries aren't owned.
fn gaps(countries: BitSet, answer: ByLanguage) -> List<Extent> {
  claim every right: Right {
    is_in_any(result, right) == (countries.has(right.country) and shows_gap(answer, right))
  }

  var found = List<Extent>()
  for languages in answer {
    found.append(gaps_by_medium(countries, BitSet.of(languages.ids), languages.answer))
  }

  found
}

fn gaps_by_medium(countries: BitSet, languages: BitSet, answer: ByMedium) -> List<Extent> {
  claim every right: Right {
    is_in_any(result, right)
      == (countries.has(right.country)
        and languages.has(right.language)
        and shows_medium_gap(answer, right))
  }

  var found = List<Extent>()
  for media in answer {
    unowned = media.answer.filter(window => not window.standing.is_wholly_owned)
    more = unowned.map(window => Extent {
      countries,
      languages,
      media: BitSet.of(media.ids),
      period: window.period,
    })

    prove every right: Right {
      is_in_any(more, right)
        == (countries.has(right.country)
          and languages.has(right.language)
          and media.ids.has(right.medium)
          and is_gap(media.answer, right.day))
    }

    found.append(more)
  }

  found
}
