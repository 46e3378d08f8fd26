const letters = ["A", "B", "C", "D", "E", "F", "G", "H", "I"]

fn countries() -> Names {
  var known = Names(:country)
  for name in letters { known.add(name) }
  known.add_group("North", known.select("A; B"))
  known.add_group("Coast", known.select("B; C; H"))
  known.add_group("Union", known.select("North; C; D; E; F; G"))
  known
}

fn relabeled(list: Str) -> Text { of_set(countries(), countries().select(list)) }

test "a group is named alone only if all of it is there" {
  expect relabeled("B; A; I") == "North; I"
  expect relabeled("Coast except B") == "C; H"
  expect relabeled("Union except B") == "Union except B"
  expect relabeled("Union except A; B") == "Union except North"
  expect relabeled("all except B") == "all listed except B"
}

test "languages and media, which have no groups, are written with all listed" {
  var languages = Names(:language)
  for name in letters[..5] { languages.add(name) }
  expect of_set(languages, BitSet.of([0, 1, 2, 3, 4])) == "all listed"
  expect of_set(languages, BitSet.of([0, 1, 3, 4])) == "all listed except C"
  expect of_set(languages, BitSet.of([0, 1, 4])) == "A; B; E"
}

test "one missing country among 250 is named, wherever it is" {
  var known = Names(:country)
  for id in 0..250 { known.add("C{id}") }
  known.add_group("World", known.everything())
  missing = each(0, 63, 64, 127, 128, 249)
  var members = known.everything()
  members.remove(missing)
  expect of_set(known, members) == "World except C{missing}"
}

// The proof stops at a list of names, so this tries writing it out with any names that are allowed.
test "a label reads back as its set, however its names are spelled" (
  spellings: List<(Text, Bool)>,
) {
  var known = countries(), members = BitSet.of([0])
  for (name, is_member) in spellings {
    known.add(name) catch names.Mistake(_) { continue }
    if is_member { members.add(known.singles.size - 1) }
  }

  expect known.select(of_set(known, members)).list() == members.list()
  others = members.complement(known.singles.size)
  expect known.select(of_set(known, others)).list() == others.list()
}

test "every set's label reads back as that set" {
  known = countries()
  for bits in 1..(1 << letters.size) {
    members = BitSet.of_words([u64(bits)])
    expect known.select(of_set(known, members)).list() == members.list()
  }
}
