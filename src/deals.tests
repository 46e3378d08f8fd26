import ./samples { clause, deal }

fn shown(clauses: [Clause], asked: Deal) -> List<Text> {
  obstacles(clauses, asked).map(obstacle => {
    reason: Text = match obstacle.reason {
      :row(at) => clauses[at].contract.name
      :lack(lack) => lack.name
    }

    period = obstacle.extent.period
    "{reason} {obstacle.extent.countries.list()} {period.first}-{period.last}"
  })
}

test "which rows stand in a deal's way, when they share a single day" {
  kind: Kind = each(Kind.all)
  sale: Sale = each(Sale.all)
  stopping: List<(Kind, Sale)> = [
    (:holdback, :exclusive),
    (:holdback, :nonexclusive),
    (:exclusive, :exclusive),
    (:exclusive, :nonexclusive),
    (:nonexclusive, :exclusive),
  ]
  clauses = [clause(:owned_exclusively, "A", 0, 99), clause(kind, "R", 0, 5)]
  expected: List<Text> = if stopping.has((kind, sale)) { ["R [0] 5-5"] } else { [] }
  expect shown(clauses, deal(sale, 5, 9)) == expected
  expect shown(clauses, deal(sale, 6, 9)).is_empty()
}

test "holdbacks come first and then grants, each by line, and then what we lack" {
  clauses = [
    clause(:owned_nonexclusively, "A", 0, 8),
    Clause { ..clause(:exclusive, "X", 0, 1), line: 4 },
    Clause { ..clause(:nonexclusive, "N", 7, 20), line: 3 },
    Clause { ..clause(:holdback, "H", 1, 2), line: 9 },
  ]
  expect shown(clauses, deal(:exclusive, 0, 9))
    == ["H [0] 1-2", "N [0] 7-9", "X [0] 0-1", "ownership [0] 9-9", "exclusivity [0] 0-8"]
}

test "only an exclusive deal needs its rights to be owned exclusively" {
  owned = [
    clause(:owned_exclusively, "A", 0, 4, [0]),
    clause(:owned_nonexclusively, "B", 0, 4, [1]),
  ]
  expect shown(owned, deal(:nonexclusive, 0, 9, [0, 1])) == ["ownership [0, 1] 5-9"]
  expect shown(owned, deal(:exclusive, 0, 9, [0, 1]))
    == ["ownership [0, 1] 5-9", "exclusivity [1] 0-4"]
}

test "what another grant lacks is no obstacle" {
  clauses = [clause(:owned_exclusively, "A", 0, 9), clause(:nonexclusive, "N", 0, 99)]
  expect shown(clauses, deal(:nonexclusive, 0, 9)).is_empty()
}

test "only the named buyer's grants are out of the way, and those are already sold" {
  clauses = [
    clause(:owned_exclusively, "A", 0, 99),
    clause(each(:exclusive, :nonexclusive), "Own", 0, 5, buyer: "Été Films"),
    clause(:exclusive, "Earlier", 0, 2, buyer: "Été Films"),
    clause(:exclusive, "Other", 9, 9, buyer: "Kino"),
    clause(:holdback, "Own", 0, 3),
  ]
  renewal = Deal { ..deal(:exclusive, 3, 9), buyer: " ÉTÉ  films" }
  expect shown(clauses, renewal) == ["Own [0] 3-3", "Other [0] 9-9"]
  expect already_sold(clauses, renewal)
    == [Overlap { row: 1, extent: deal(:exclusive, 3, 5).extent }]

  stranger = Deal { ..renewal, buyer: each(none, "Été", "") }
  expect shown(clauses, stranger) == ["Own [0] 3-3", "Own [0] 3-5", "Other [0] 9-9"]
  expect already_sold(clauses, stranger).is_empty()
}

expect shown([], deal(:exclusive, 0, 9)) == ["ownership [0] 0-9"]
