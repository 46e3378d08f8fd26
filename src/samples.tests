// Builds clauses and deals for the other tests.
import bitset { BitSet }
import ./conflicts { Extent }
import ./deals { Deal, Sale }
import ./rights { Clause, Contract, Day, Id, Kind, Period }

pub fn clause(
  kind: Kind,
  name: Str,
  first: Day,
  last: Day,
  countries: [Id] = [0],
  languages: [Id] = [0],
  media: [Id] = [0],
  buyer: Str = "",
) -> Clause {
  Clause {
    contract: Frozen.of(Contract { kind, name, buyer }),
    line: 2,
    countries: BitSet.of(countries),
    languages: BitSet.of(languages),
    media: BitSet.of(media),
    period: Period { first, last },
  }
}

pub fn deal(sale: Sale, first: Day, last: Day, countries: [Id] = [0]) -> Deal {
  extent = Extent {
    countries: BitSet.of(countries),
    languages: BitSet.of([0]),
    media: BitSet.of([0]),
    period: Period { first, last },
  }

  Deal { sale, extent }
}
