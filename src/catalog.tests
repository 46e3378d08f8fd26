import ./fixtures { columns, grant_columns }

// The other files declare a few names, and have no groups and no contracts.
fn with_file(file: File, text: Str) -> Sources {
  var sources = Sources {
    names: "kind,name\ntitle,A\ntitle,B\ncountry,BE\ncountry,NL\nlanguage,Dutch\nmedium,TV\n",
    groups: "group,members",
    owned: columns,
    grants: grant_columns,
    holdbacks: columns,
  }

  match file {
    :names => sources.names = text
    :groups => sources.groups = text
    :owned => sources.owned = text
    :grants => sources.grants = text
    :holdbacks => sources.holdbacks = text
  }

  sources
}

// A header with just the columns that the file needs, and a good row for it.
table sample_lines(file: File) -> (Text, Text) {
  :names               => ("kind,name", "country,FR")
  :groups              => ("group,members", "North,NL")
  :owned or :holdbacks => (columns, "C,A,BE,all,all,2027-01-01,perpetual")
  :grants              => (grant_columns, "G,A,BE,all,all,2027-01-01,perpetual,K,exclusive")
}

// The same, but with the type column that owned.csv may have.
fn typed_lines(file: File) -> (Text, Text) {
  (headings, row) = sample_lines(file)
  if file is :owned { ("{headings},type", "{row},exclusive") } else { (headings, row) }
}

// Returns the file and line of each.
fn mistakes_with(file: File, text: Str) -> List<Text> {
  _ = parse(with_file(file, text)) catch e {
    return e.messages.map(message => "{message.cut_text(": ").0}")
  }

  []
}

// Returns what's wrong with a row of grants.csv, or "accepted".
fn verdict_on(grant: Str) -> Text {
  _ = parse(with_file(:grants, "{grant_columns}\n{grant}\n")) catch e {
    return e.messages.join("\n").trim_prefix("grants.csv:2: ")
  }

  "accepted"
}

test "each row becomes a clause of its title" {
  row = "G,b,Low except BE,dutch,tv,1970-01-03,1970-02-01,Kino,Non-exclusive"
  catalog = parse(Sources {
    ..with_file(:grants, "{grant_columns}\n{row}\n"),
    groups: "group,members\nLow,BE; NL\n",
    owned: "{columns}\nO,B,Low,all,all,1970-01-01,Perpetual\n",
    holdbacks: "{columns}\nH,A,BE,Dutch,TV,1970-01-02,1970-01-02\n",
  })

  [[holdback], [owned, grant]] = catalog.clauses_by_title else panic("the rows are misplaced")
  expect holdback.contract.value == Contract { kind: :holdback, name: "H" }
  expect holdback.extent.period == Period { first: 1, last: 1 }
  expect owned.contract.value == Contract { kind: :owned_exclusively, name: "O" }
  expect owned.extent.period == Period { first: 0, last: rights.last_day }
  expect grant.contract.value == Contract { kind: :nonexclusive, name: "G", buyer: "Kino" }
  expect grant.extent.countries.list() == [1]
  expect grant.extent.period == Period { first: 2, last: 31 }
}

test "a cell may have line breaks, unless it looks like the end of one row and the start of another" {
  scope = "A,BE,all,all,2027-01-01,2027-01-01"
  hidden = "a quoted cell takes in what looks like a later row"
  expect verdict_on("G,{scope},\"Kino, Ltd,\nof Ghent, Belgium\",exclusive") == "accepted"
  expect verdict_on("\"G\n1\",{scope},K,exclusive") == "accepted"
  expect verdict_on("G,{scope},\",exclusive\r\nH,{scope},\",exclusive") == hidden
  expect verdict_on("\"G,{scope},K,exclusive\nH,{scope},K,exclusive\nI\",{scope},K,exclusive")
    == hidden
}

test "a row that can't be understood is refused, and never skipped" {
  expect verdict_on("G,C,BE,all,all,2027-01-01,2027-01-01,K,exclusive")
    == `"C" isn't a title in names.csv`
  expect verdict_on("G,A,BE,Duch,all,2027-01-01,2027-01-01,K,exclusive")
    == `"Duch" isn't a language in names.csv`
  expect verdict_on("G,A,BE,all,VHS,2027-01-01,2027-01-01,K,exclusive")
    == `"VHS" isn't a medium in names.csv`
  expect verdict_on("G,A,BE,all,all,2027-01-01,2027-02-29,K,exclusive")
    == `"2027-02-29" isn't a date like 2027-01-31`
  expect verdict_on("G,A,BE,all,all,2027-01-02,2027-01-01,K,exclusive")
    == "it ends on 2027-01-01, before it starts on 2027-01-02"
  expect verdict_on("G,A,BE,all,all,2027-01-01,,K,exclusive") == `the cell for "end" is empty`
  expect verdict_on("G,A,BE,all,all,2027-01-01,2027-01-01,,exclusive")
    == `the cell for "buyer" is empty`
  expect verdict_on("G,A,BE,all,all,2027-01-01,2027-01-01,K,yes")
    == `the type "yes" isn't exclusive or nonexclusive`
  expect verdict_on("G,A,BE,NL,all,all,2027-01-01,2027-01-01,K,exclusive")
    == "{csv.ErrorKind.wrong_cell_count.message()}"
}

test "whichever of a row's cells are empty, it's refused unless they all are" {
  file = each(File.all)
  (headings, row) = typed_lines(file)
  blank = each("", " ")
  cells = row.split(',').list().map(value => each(value, blank))

  // The row above it mustn't declare the same name.
  above = row.replace("FR", "DE").replace("North", "South")
  is_partly_empty = 0 < cells.count(value => value == blank) < cells.size
  expect mistakes_with(file, "{headings}\n{above}\n{cells.join(",")}")
    == if is_partly_empty { [file.place(3)] } else { [] }
}

test "a type is read alike in owned.csv and grants.csv, and is never guessed" {
  scope = "A,BE,all,all,2027-01-01,2027-01-01"
  (file, start, kinds) = each(
    (File.owned, "New,{scope}", [Kind.owned_exclusively, :owned_nonexclusively]),
    (File.grants, "New,{scope},K", [Kind.exclusive, :nonexclusive]),
  )
  (headings, row) = typed_lines(file)
  all_but_type = "{headings}\n{row}\n{start}"
  for (word, at) in [
    ("exclusive", 0),
    (" EXCLUSIVE ", 0),
    ("Nonexclusive", 1),
    ("non-exclusive", 1),
  ] {
    added = parse(with_file(file, "{all_but_type},{word}")).clauses_by_title[0]
      .filter(clause => clause.contract.name == "New")
    expect added.map(clause => clause.contract.kind) == [kinds[at]]
  }

  for word in ["", " ", "-", "no", "excl", "non", "co-exclusive", "exclusive?", "holdback"] {
    expect parse(with_file(file, "{all_but_type},{word}")) fails sheet.Refused { .. }
  }
}

fn with_cell(line: Str, at: Size, value: Str) -> Text {
  var cells = line.split(',').list()
  cells.insert(at, value)
  cells.join(",")
}

test "in any column of any file, a cell needs a heading unless it's blank" {
  file = each(File.all)
  (headings, row) = sample_lines(file)
  at = each(0..=headings.count(",") + 1)
  blanks: List<Str> = ["", " ", "\"\t\"", "\u{a0}", "\u{200b}"]
  for heading in blanks + ["notes", "-"] {
    for value in blanks + ["NL", " 0 ", "\"\"\"\""] {
      text = "{with_cell(headings, at, heading)},\n{with_cell(row, at, value)},\n"
      is_lost = blanks.has(heading) and not blanks.has(value)
      expect mistakes_with(file, text) == if is_lost { [file.place(2)] } else { [] }
    }
  }
}

test "whatever would be nonexclusive as a type is never ignored, unless there's a type column" {
  (headings, row) = sample_lines(:owned)
  word = each("", " ", "\u{a0}\n", "was ")
    + each("", "non", "Non-", "NON", "non ", "not ")
    + each("exclusive", "EXCLUSIVE", "excluſive")
    + each("", "\t", " until 2030")
  at = each(0, 3, 7)
  marked = with_cell(row, at, "\"{word}\"")
  as_type = with_file(:owned, "{with_cell(headings, at, "type")}\n{marked}")
  is_nonexclusive = (parse(as_type).clauses_by_title[0][0].contract.kind
      is :owned_nonexclusively) catch _ {
    false
  }

  for heading in ["exclusivity", "Type:", "ty\u{200b}pe", "buyer", "notes"] {
    misheaded = with_cell(headings, at, heading)
    expect mistakes_with(:owned, "{misheaded}\n{marked}")
      == if is_nonexclusive { [File.owned.place(2)] } else { [] }
    expect mistakes_with(:owned, "{misheaded}, Type\n{marked},exclusive").is_empty()
    expect mistakes_with(:holdbacks, "{misheaded}\n{marked}").is_empty()
  }
}

test "a contract may be named like a type" {
  row = "Nonexclusive,A,BE,all,all,2027-01-01,perpetual"
  expect mistakes_with(:owned, "{columns.upper_ascii()}\n{row}").is_empty()
}

test "with no line break or with any two stray quotes, a file's only contract counts or is refused" {
  set_time_limit(120s)
  file = each(File.owned, :grants, :holdbacks)
  (more_headings, more_cells) = if file is :grants {
    (",buyer,type", ",K,exclusive")
  } else {
    ("", "")
  }

  dates = each("2027-01-01,2027-12-31", "2027-01-01,perpetual", "2027-02-30,perpetual")
  (notes, note) = each(("", ""), (",", ","), (",notes", ","), (",notes,by", ",signed,Ann"))

  // No two cells are alike, or as headings they'd be refused for that.
  row = "New,A,BE,Dutch,TV,{dates}{more_cells}{note}"
  text = "{columns}{more_headings}{notes}{each("", "\n", "\r\n")}{row}"
  expect counts_or_is_refused(file, text)
  for first in 0..=text.size {
    for second in first..=text.size {
      damaged = "{text[..first]}\"{text[first..second]}\"{text[second..]}"
      expect counts_or_is_refused(file, damaged)
    }
  }
}

fn counts_or_is_refused(file: File, text: Str) -> Bool {
  catalog = parse(with_file(file, text)) catch sheet.Refused(_) { return true }
  catalog.clauses_by_title[0].size == 1
}

test "a heading may have anything but a date, and even that in names.csv and groups.csv" {
  file = each(File.all)
  (heading, has_date) = each(
    ("2030-01-01", true),
    ("as of 2030-01-01?", true),
    ("é12030-01-012", true),
    ("notes for 2027", false),
    ("2030-01", false),
    ("2027-2030", false),
    ("2030-01-1", false),
    ("2030/01/01", false),
    ("YYYY-MM-DD", false),
  )
  text = "{sample_lines(file).0},{heading}{each("", "\n")}"
  is_mistake = has_date and file is :owned | :grants | :holdbacks
  expect mistakes_with(file, text) == if is_mistake { [file.place(1)] } else { [] }
}
