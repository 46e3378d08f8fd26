// Draws random catalogs and writes their files, and draws questions and deals to ask of them.
import random
import server/scenarios { write_file }
import ./terms { Deal, Kind, Lexicon, Question, Row, World, dates, titles }

pub fn pick(edit rng: random.Rng, choices: [Text]) -> Text { choices[rng.below(choices.size)] }

fn numbered(prefix: Str, count: Size) -> Lexicon {
  Lexicon { names: List.filled_by(count, at => "{prefix}{at}") }
}

fn Lexicon.random_name(self, edit rng: random.Rng) -> Text {
  pick(edit rng, if @groups.size > 0 and rng.below(2) == 0 { @groups.keys() } else { @names })
}

// Returns a list that the program has to accept. Half begin with "all", so that they often overlap.
fn Lexicon.random_list(self, edit rng: random.Rng) -> Text {
  var list = "all"
  if rng.below(2) == 0 {
    list = List.filled_by(1 + rng.below(3), _ => @random_name(edit rng)).join("; ")
  }

  for _ in 0..rng.below(3) {
    separator = if list.contains(" except ") { "; " } else { " except " }
    narrowed = list + separator + @random_name(edit rng)
    if 0 < @expand(narrowed).size < @expand(list).size { list = narrowed }
  }

  list
}

// A group may be made of earlier ones, and its row may come before theirs.
pub fn random_world(edit rng: random.Rng, sizes: (Size, Size, Size)) -> World {
  var countries = numbered("C", sizes.0), group_rows = List<Text>()
  for name in ["North", "Coast", "Union", "Rest"] {
    list = countries.random_list(edit rng)
    countries.groups[name] = countries.expand(list)
    group_rows.push("{name},{list}\n")
  }

  rng.shuffle(edit group_rows)
  World {
    countries,
    languages: numbered("L", sizes.1),
    media: numbered("M", sizes.2),
    groups_csv: "group,members\n" + group_rows.join(""),
  }
}

// Returns a first date and a last day, which may be "perpetual".
fn random_ends(edit rng: random.Rng) -> (Text, Text) {
  first = pick(edit rng, dates)
  (first, pick(edit rng, dates.filter(date => date >= first) + ["perpetual"]))
}

fn World.random_row(self, edit rng: random.Rng, kinds: [Kind], place: Str) -> Row {
  title = pick(edit rng, titles)
  kind = kinds[rng.below(kinds.size)]
  contract = pick(edit rng, ["K1", "K2", "K3", "k1"])
  buyer = pick(edit rng, ["Ann", "Bo"])
  places = @countries.random_list(edit rng)
  languages = @languages.random_list(edit rng)
  media = @media.random_list(edit rng)
  (first, last) = random_ends(edit rng)
  scope = "{title},{places},{languages},{media},{first},{last}"
  cells = "{contract},{buyer},{kind.type_cell},{scope}\n"
  rights = @rights(@countries.expand(places), languages, media, "{first} to {last}")
  Row { title, kind, contract, buyer, place, cells, rights }
}

fn World.random_rows(
  self,
  edit rng: random.Rng,
  file: Str,
  kinds: [Kind],
  limit: Size,
) -> List<Row> {
  List.filled_by(rng.below(limit + 1), at => @random_row(edit rng, kinds, "{file}:{at + 2}"))
}

fn sheet_of(rows: [Row], type_heading: Str = "type") -> Text {
  "contract,buyer,{type_heading},title,territories,languages,media,start,end\n"
    + rows.map(row => row.cells).join("")
}

fn declared(kind: Str, names: [Text]) -> Text { names.map(name => "{kind},{name}\n").join("") }

// Returns the rows that it wrote. Each world is tried with and without a type column in owned.csv.
pub fn write_random_files(world: World, edit rng: random.Rng) -> List<Row> {
  has_types = each(false, true)
  var owned_kinds: List<Kind> = [:owned_exclusively]
  if has_types { owned_kinds.push(:owned_nonexclusively) }
  owned = world.random_rows(edit rng, "owned.csv", owned_kinds, 15)
  grants = world.random_rows(edit rng, "grants.csv", [:exclusive, :nonexclusive], 12)
  holdbacks = world.random_rows(edit rng, "holdbacks.csv", [:holdback], 6)
  names = "kind,name\n"
    + declared("title", titles)
    + declared("country", world.countries.names)
    + declared("language", world.languages.names)
    + declared("medium", world.media.names)
  write_file("names.csv", names)
  write_file("groups.csv", world.groups_csv)
  write_file("owned.csv", sheet_of(owned, if has_types { "type" } else { "note" }))
  write_file("grants.csv", sheet_of(grants))
  write_file("holdbacks.csv", sheet_of(holdbacks))
  owned + grants + holdbacks
}

// Each option is given half of the time.
pub fn random_question(world: World, edit rng: random.Rng) -> Question {
  var asked = Question {}
  if rng.below(2) == 0 {
    named = List.filled_by(1 + rng.below(2), _ => pick(edit rng, titles))
    asked.titles = titles.filter(title => named.has(title))
    for title in named { asked.options += " --title {title}" }
  }

  if rng.below(2) == 0 {
    asked.territories = world.countries.random_list(edit rng)
    asked.options += " --territories '{asked.territories}'"
  }

  if rng.below(2) == 0 {
    asked.languages = world.languages.random_list(edit rng)
    asked.options += " --languages '{asked.languages}'"
  }

  if rng.below(2) == 0 {
    asked.media = world.media.random_list(edit rng)
    asked.options += " --media '{asked.media}'"
  }

  (first, last) = random_ends(edit rng)
  if rng.below(2) == 0 {
    asked.first = first
    asked.options += " --from {first}"
  }

  if rng.below(2) == 0 and last != "perpetual" {
    asked.last = last
    asked.options += " --to {last}"
  }

  asked
}

// Half are a single name, or few deals could be sold.
fn Lexicon.random_wish(self, edit rng: random.Rng) -> Text {
  if rng.below(2) == 0 { @random_name(edit rng) } else { @random_list(edit rng) }
}

pub fn random_deal(world: World, edit rng: random.Rng) -> Deal {
  first = rng.below(dates.size)
  last = first + rng.below(dates.size - first)
  Deal {
    kind: pick(edit rng, ["exclusive", "nonexclusive"]),
    buyer: if rng.below(3) == 0 { none } else { pick(edit rng, ["Ann", " BO ", "Cy"]) },
    territories: world.countries.random_wish(edit rng),
    languages: world.languages.random_wish(edit rng),
    media: world.media.random_wish(edit rng),
    first,
    last: if rng.below(4) == 0 { none } else { last },
  }
}
