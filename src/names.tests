fn countries() -> Names {
  var names = Names(:country)
  for name in ["BE", "NL", "FR", "Côte d'Ivoire"] { names.add(name) }
  names.add_group("Low Countries", names.select("BE; NL"))
  names.add_group("Francophone", names.select("all except NL"))
  names
}

test "a list adds up its names, and takes away all those after except" {
  names = countries()
  expect names.select("FR;BE;").list() == [0, 2]
  expect names.select("Low Countries; Francophone").list() == [0, 1, 2, 3]
  expect names.select("Francophone except Low Countries").list() == [2, 3]
  expect names.select("ALL;Except FR; BE").list() == [1, 3]
  expect names.select("all except BE; Low Countries").list() == [2, 3]
}

test "case and spacing don't matter" {
  expect countries().select(" low\u{a0} countries ;CÔTE\nD'IVOIRE").list() == [0, 1, 3]
}

test "a list that's unknown, empty or doubtful is refused" {
  text = each(
    "",
    ";",
    "Frnace",
    "BE, NL",
    "all except",
    "except BE",
    "all except BE except NL",
    "all except XX",
    "BE except Low Countries",
    "Low Countries except BE; FR",
    "all except Low Countries; BE",
    "all except BE; BE",
  )
  expect countries().select(text) fails Mistake { .. }
}

test "a name can't be repeated, or look like part of a list" {
  var names = countries()
  expect names.add(
    each("be", "francophone", " ", "All", "all listed", "A;B", "UK except Wales")
  ) fails Mistake { .. }
}

test "a title may look like a list" {
  var titles = Names(:title)
  title = each("All", "Everyone Except Me; Part 2")
  titles.add(title)
  expect titles.id(title) == 0
  expect titles.id("Other") fails Mistake { .. }
}
