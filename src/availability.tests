import ./samples { clause }

fn two_of_each() -> Query {
  Query {
    territories: [
      Territory { name: "BE", countries: [0] },
      Territory { name: "NL", countries: [1] },
      Territory { name: "Both", countries: [0, 1] },
    ],
    languages: [0, 1],
    media: [0, 1],
    period: Period { first: 0, last: 9 },
  }
}

fn shown(clauses: [Clause]) -> List<Text> {
  var lines = List<Text>()
  for territories in by_territory(clauses, two_of_each()) {
    for languages in territories.answer {
      for media in languages.answer {
        statuses = media.answer.map(window => window.standing.status.name).join(" ")
        lines.push("{territories.ids} {languages.ids} {media.ids} {statuses}")
      }
    }
  }

  lines
}

test "a grant takes its own corner, and its group's, and leaves the rest" {
  expect shown([
    clause(:owned_exclusively, "O", 0, 9, [0, 1], [0, 1], [0, 1]),
    clause(:exclusive, "X", 0, 9, [1], [0], [1]),
  ])
    == [
      "[0] [0, 1] [0, 1] available",
      "[1] [0] [0] available",
      "[1] [0] [1] blocked",
      "[1] [1] [0, 1] available",
      "[2] [0] [0] available",
      "[2] [0] [1] in_part_only",
      "[2] [1] [0, 1] available",
    ]
}

test "rights that were bought in pieces are reported together" {
  expect shown([
    clause(:owned_exclusively, "A", 0, 9, [0], [0, 1], [0, 1]),
    clause(:owned_exclusively, "B", 0, 9, [1], [0], [0, 1]),
    clause(:owned_exclusively, "C", 0, 9, [1], [1], [0]),
    clause(:owned_exclusively, "D", 0, 9, [1], [1], [1]),
  ]) == ["[0, 1, 2] [0, 1] [0, 1] available"]
}

test "with no clauses, nothing is owned" { expect shown([]) == ["[0, 1, 2] [0, 1] [0, 1] unowned"] }
