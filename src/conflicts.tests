import ./rights { Kind, Period }
import ./samples { clause }

test "which kinds of contract clash, when they share a single day" {
  a: Kind = each(Kind.all)
  b: Kind = each(Kind.all)
  clashing: List<(Kind, Kind)> = [
    (:exclusive, :exclusive),
    (:exclusive, :nonexclusive),
    (:exclusive, :holdback),
    (:nonexclusive, :holdback),
  ]
  earlier = clause(a, "A", 0, 5, buyer: "Ann")
  expect is_clash(earlier, clause(b, "B", 5, 9, buyer: "Bo"))
    == (clashing.has((a, b)) or clashing.has((b, a)))
  expect not is_clash(earlier, clause(b, "B", 6, 9, buyer: "Bo"))
}

test "grants that differ in country, language or medium don't clash" {
  clauses = [
    clause(:exclusive, "A", 0, 9, [0, 200], [70], [3], buyer: "Ann"),
    clause(:exclusive, "B", 0, 9, [8, 136], [70], [3], buyer: "Bo"),
    clause(:exclusive, "C", 0, 9, [200], [6], [3], buyer: "Bo"),
    clause(:exclusive, "D", 0, 9, [200], [70], [67], buyer: "Bo"),
    clause(:exclusive, "E", 0, 9, [200], [70], [3], buyer: "Bo"),
  ]
  expect clashes(clauses) == [Clash { first: 0, second: 4 }]
}

test "a buyer doesn't shut itself out" {
  renewed = [
    clause(:exclusive, "A", 0, 5, buyer: "Kino"),
    clause(:exclusive, "B", 5, 9, buyer: "KINO"),
  ]
  expect clashes(renewed).is_empty()
}

test "a holdback clashes with every grant but its own contract's" {
  kind: Kind = each(:exclusive, :nonexclusive)
  holdback = clause(:holdback, "Été 1", 0, 5)
  own = clause(kind, each("Été 1", " ÉTÉ  1"), 0, 9, buyer: "Kino")
  expect not is_clash(holdback, own) and not is_clash(own, holdback)
  expect is_clash(holdback, clause(kind, "Été 2", 0, 9, buyer: "Kino"))
}

test "a contract's own holdback excuses its grant from nothing else" {
  found = find([
    clause(:owned_nonexclusively, "A", 3, 9),
    clause(:exclusive, "G", 0, 5, buyer: "Ann"),
    clause(:holdback, "G", 0, 5),
    clause(:holdback, "H", 0, 5),
  ])
  expect found.clashes == [Clash { first: 1, second: 3 }]
  expect found.overreaches.map(one => one.lack) == [:ownership, :exclusivity]
}

test "a grant is flagged for just the corner that isn't owned" {
  found = overreaches([
    clause(:owned_exclusively, "A", 0, 9, [3], [1, 70], [0, 1]),
    clause(:owned_exclusively, "B", 0, 9, [200], [1], [0, 1]),
    clause(:owned_exclusively, "C", 0, 9, [200], [70], [0]),
    clause(:exclusive, "G", 2, 5, [3, 200], [1, 70], [0, 1]),
  ])
  [Overreach { grant: 3, lack: :ownership, extent }] =
    found else panic("one part of the grant isn't owned")
  expect (extent.countries.list(), extent.languages.list(), extent.media.list())
    == ([200], [70], [1])
  expect extent.period == Period { first: 2, last: 5 }
}

test "a grant may span several acquisitions, but not a gap between them" {
  found = overreaches([
    clause(:owned_exclusively, "A", 0, 3),
    clause(:owned_exclusively, "B", 4, 6),
    clause(:owned_exclusively, "C", 8, 9),
    clause(:nonexclusive, "G", 0, 9),
    clause(:holdback, "H", 20, 30),
  ])
  expect found.map(one => (one.grant, one.extent.period)) == [(3, Period { first: 7, last: 7 })]
}

fn shown(found: [Overreach]) -> List<Text> {
  found.map(one => {
    period = one.extent.period
    "{one.grant} {one.lack.name} {one.extent.countries.list()} {period.first}-{period.last}"
  })
}

test "how the rest is owned doesn't split a flag for what isn't" {
  found = overreaches([
    clause(:owned_exclusively, "A", 0, 4, [0]),
    clause(:owned_nonexclusively, "B", 0, 4, [1]),
    clause(:exclusive, "G", 0, 9, [0, 1]),
  ])
  expect shown(found) == ["2 ownership [0, 1] 5-9", "2 exclusivity [1] 0-4"]
}

test "a flag for exclusivity is in one piece, and comes after those for what isn't owned" {
  found = overreaches([
    clause(:owned_nonexclusively, "A", 0, 4, [0, 1]),
    clause(:owned_exclusively, "B", 5, 9, [0]),
    clause(:exclusive, "X", 0, 9, [0, 1]),
    clause(:nonexclusive, "N", 0, 5, [1]),
  ])
  expect shown(found) == ["2 ownership [1] 5-9", "3 ownership [1] 5-5", "2 exclusivity [0, 1] 0-4"]
}
