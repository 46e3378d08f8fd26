// Builds extents, clauses and deals for the other tests.
import bitset { BitSet }
import ./deals { Deal, Sale }
import ./rights { Clause, Contract, Day, Extent, Id, Kind, Period }

pub fn extent(
  first: Day,
  last: Day,
  countries: [Id] = [0],
  languages: [Id] = [0],
  media: [Id] = [0],
) -> Extent {
  Extent {
    countries: BitSet.of(countries),
    languages: BitSet.of(languages),
    media: BitSet.of(media),
    period: Period { first, last },
  }
}

pub fn clause(
  kind: Kind,
  name: Str,
  first: Day,
  last: Day,
  countries: [Id] = [0],
  languages: [Id] = [0],
  media: [Id] = [0],
  buyer: Str = "",
) -> Clause {
  Clause {
    contract: Frozen.of(Contract { kind, name, buyer }),
    line: 2,
    extent: extent(first, last, countries, languages, media),
  }
}

pub fn deal(sale: Sale, first: Day, last: Day, countries: [Id] = [0]) -> Deal {
  Deal { sale, extent: extent(first, last, countries) }
}
