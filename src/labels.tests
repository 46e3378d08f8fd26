const letters = ["A", "B", "C", "D", "E", "F", "G", "H", "I"]

fn countries() -> Names {
  var known = Names(:country)
  for name in letters { known.add(name) }
  known.add_group("North", known.select("A; B"))
  known.add_group("Coast", known.select("B; C; H"))
  known.add_group("Union", known.select("North; C; D; E; F; G"))
  known
}

fn relabeled(list: Str) -> Text { of_set(countries(), countries().select(list)) }

test "a group is named alone only if all of it is there" {
  expect relabeled("B; A; I") == "North; I"
  expect relabeled("Coast except B") == "C; H"
  expect relabeled("Union except B") == "Union except B"
  expect relabeled("Union except A; B") == "Union except North"
  expect relabeled("all except B") == "all listed except B"
}

test "every set's label reads back as that set" {
  known = countries()
  for bits in 1..(1 << letters.size) {
    members = BitSet.of_words([u64(bits)])
    expect known.select(of_set(known, members)).list() == members.list()
  }
}
