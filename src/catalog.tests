const header = "contract,title,territories,languages,media,start,end"

fn with_grant(row: Str) -> Sources {
  Sources {
    names: "kind,name\ntitle,A\ntitle,B\ncountry,BE\ncountry,NL\nlanguage,Dutch\nmedium,TV\n",
    groups: "group,members\nLow,BE; NL\n",
    owned: "{header}\nO,B,Low,all,all,1970-01-01,Perpetual\n",
    grants: "{header},buyer,type\n{row}\n",
    holdbacks: "{header}\nH,A,BE,Dutch,TV,1970-01-02,1970-01-02\n",
  }
}

fn refusal(grant: Str) -> Text {
  _ = parse(with_grant(grant)) catch e {
    return e.messages.join("\n").trim_prefix("grants.csv:2: ")
  }

  "accepted"
}

test "each row becomes a clause of its title" {
  catalog = parse(with_grant("G,b,Low except BE,dutch,tv,1970-01-03,1970-02-01,Kino,Non-exclusive"))
  [[holdback], [owned, grant]] = catalog.clauses_by_title else panic("the rows are misplaced")
  expect holdback.contract.value == Contract { kind: :holdback, name: "H" }
  expect holdback.period == Period { first: 1, last: 1 }
  expect owned.contract.value == Contract { kind: :owned_exclusively, name: "O" }
  expect owned.period == Period { first: 0, last: rights.last_day }
  expect grant.contract.value == Contract { kind: :nonexclusive, name: "G", buyer: "Kino" }
  expect grant.countries.list() == [1]
  expect grant.period == Period { first: 2, last: 31 }
}

test "a cell may have line breaks, unless it looks like the end of one row and the start of another" {
  scope = "A,BE,all,all,2027-01-01,2027-01-01"
  hidden = "a quoted cell takes in what looks like a later row"
  expect refusal("G,{scope},\"Kino, Ltd,\nof Ghent, Belgium\",exclusive") == "accepted"
  expect refusal("\"G\n1\",{scope},K,exclusive") == "accepted"
  expect refusal("G,{scope},\",exclusive\r\nH,{scope},\",exclusive") == hidden
  expect refusal("\"G,{scope},K,exclusive\nH,{scope},K,exclusive\nI\",{scope},K,exclusive")
    == hidden
}

test "a row that can't be understood is refused, and never skipped" {
  expect refusal("G,C,BE,all,all,2027-01-01,2027-01-01,K,exclusive")
    == `"C" isn't a title in names.csv`
  expect refusal("G,A,BE,Duch,all,2027-01-01,2027-01-01,K,exclusive")
    == `"Duch" isn't a language in names.csv`
  expect refusal("G,A,BE,all,VHS,2027-01-01,2027-01-01,K,exclusive")
    == `"VHS" isn't a medium in names.csv`
  expect refusal("G,A,BE,all,all,2027-01-01,2027-02-29,K,exclusive")
    == `"2027-02-29" isn't a date like 2027-01-31`
  expect refusal("G,A,BE,all,all,2027-01-02,2027-01-01,K,exclusive")
    == "it ends on 2027-01-01, before it starts on 2027-01-02"
  expect refusal("G,A,BE,all,all,2027-01-01,,K,exclusive") == `the cell for "end" is empty`
  expect refusal("G,A,BE,all,all,2027-01-01,2027-01-01,,exclusive")
    == `the cell for "buyer" is empty`
  expect refusal("G,A,BE,all,all,2027-01-01,2027-01-01,K,yes")
    == `the type "yes" isn't exclusive or nonexclusive`
  expect refusal("G,A,BE,NL,all,all,2027-01-01,2027-01-01,K,exclusive")
    == "{csv.ErrorKind.wrong_cell_count.message()}"
}

// Gives a file one more row, on line 3.
fn with_row(file: File, row: Str) -> Sources {
  scope = "A,BE,all,all,2027-01-01,2027-01-01"
  var sources = with_grant("G,{scope},K,exclusive")
  sources.owned = "{header},type\nO,{scope},exclusive\n"
  match file {
    :names => sources.names = sources.names.replace("title,B\n", "{row}\ntitle,B\n")
    :groups => sources.groups += row
    :owned => sources.owned += row
    :grants => sources.grants += row
    :holdbacks => sources.holdbacks += row
  }

  sources
}

test "whichever of a row's cells are empty, it's refused unless they all are" {
  scope = "A,BE,all,all,2027-01-01,2027-01-01"
  (file, row) = each(
    (File.names, "country,FR"),
    (File.groups, "North,NL"),
    (File.owned, "O,{scope},exclusive"),
    (File.grants, "G,{scope},K,exclusive"),
    (File.holdbacks, "H,{scope}"),
  )
  blank = each("", " ")
  cells = row.split(',').list().map(value => each(value, blank))
  sources = with_row(file, cells.join(","))
  var places = List<Text>()
  _ = parse(sources) catch e {
    places = e.messages.map(message => "{message.cut_text(": ").0}")
  }

  is_partly_empty = 0 < cells.count(value => value == blank) < cells.size
  expect places.join(" ") == if is_partly_empty { "{file.file_name}:3" } else { "" }
}

test "a type is read alike in owned.csv and grants.csv, and is never guessed" {
  scope = "A,BE,all,all,2027-01-01,2027-01-01"
  (file, start, kinds) = each(
    (File.owned, "New,{scope}", [Kind.owned_exclusively, :owned_nonexclusively]),
    (File.grants, "New,{scope},K", [Kind.exclusive, :nonexclusive]),
  )
  for (word, at) in [
    ("exclusive", 0),
    (" EXCLUSIVE ", 0),
    ("Nonexclusive", 1),
    ("non-exclusive", 1),
  ] {
    added = parse(with_row(file, "{start},{word}")).clauses_by_title[0]
      .filter(clause => clause.contract.name == "New")
    expect added.map(clause => clause.contract.kind) == [kinds[at]]
  }

  for word in ["", " ", "-", "no", "excl", "non", "co-exclusive", "exclusive?", "holdback"] {
    expect parse(with_row(file, "{start},{word}")) fails sheet.Refused { .. }
  }
}

// A header with just the columns that the file needs, and a good row for it.
table sample_lines(file: File) -> (Text, Text) {
  :names               => ("kind,name", "country,FR")
  :groups              => ("group,members", "North,NL")
  :owned or :holdbacks => (header, "C,A,BE,all,all,2027-01-01,perpetual")
  :grants              => ("{header},buyer,type", "G,A,BE,all,all,2027-01-01,perpetual,K,exclusive")
}

// The other files have no contracts and no groups.
fn with_file(file: File, text: Str) -> Sources {
  var sources = Sources {
    ..with_grant(""),
    groups: "group,members",
    owned: header,
    holdbacks: header,
  }

  match file {
    :names => sources.names = text
    :groups => sources.groups = text
    :owned => sources.owned = text
    :grants => sources.grants = text
    :holdbacks => sources.holdbacks = text
  }

  sources
}

// Returns the file and line of each.
fn mistakes_with(file: File, text: Str) -> List<Text> {
  _ = parse(with_file(file, text)) catch e {
    return e.messages.map(message => "{message.cut_text(": ").0}")
  }

  []
}

fn with_cell(line: Str, at: Size, value: Str) -> Text {
  var cells = line.split(',').list()
  cells.insert(at, value)
  cells.join(",")
}

test "in any column of any file, a cell needs a heading unless it's blank" {
  file = each(File.all)
  (headings, row) = sample_lines(file)
  at = each(0..=headings.count(",") + 1)
  blanks: List<Str> = ["", " ", "\"\t\"", "\u{a0}", "\u{200b}"]
  for heading in blanks + ["notes", "-"] {
    for value in blanks + ["NL", " 0 ", "\"\"\"\""] {
      text = "{with_cell(headings, at, heading)},\n{with_cell(row, at, value)},\n"
      is_lost = blanks.has(heading) and not blanks.has(value)
      expect mistakes_with(file, text) == if is_lost { [file.place(2)] } else { [] }
    }
  }
}

test "whatever would be nonexclusive as a type is never ignored, unless there's a type column" {
  (headings, row) = sample_lines(:owned)
  word = each("", " ", "\u{a0}\n", "was ")
    + each("", "non", "Non-", "NON", "non ", "not ")
    + each("exclusive", "EXCLUSIVE", "excluſive")
    + each("", "\t", " until 2030")
  at = each(0, 3, 7)
  marked = with_cell(row, at, "\"{word}\"")
  as_type = Sources { ..with_grant(""), owned: "{with_cell(headings, at, "type")}\n{marked}" }
  is_nonexclusive = (parse(as_type).clauses_by_title[0][0].contract.kind
      is :owned_nonexclusively) catch _ {
    false
  }

  for heading in ["exclusivity", "Type:", "ty\u{200b}pe", "buyer", "notes"] {
    misheaded = with_cell(headings, at, heading)
    expect mistakes_with(:owned, "{misheaded}\n{marked}")
      == if is_nonexclusive { [File.owned.place(2)] } else { [] }
    expect mistakes_with(:owned, "{misheaded}, Type\n{marked},exclusive").is_empty()
    expect mistakes_with(:holdbacks, "{misheaded}\n{marked}").is_empty()
  }
}

test "a contract may be named like a type" {
  row = "Nonexclusive,A,BE,all,all,2027-01-01,perpetual"
  expect mistakes_with(:owned, "{header.upper_ascii()}\n{row}").is_empty()
}

test "with no line break or with any two stray quotes, a file's only contract counts or is refused" {
  set_time_limit(120s)
  file = each(File.owned, :grants, :holdbacks)
  (more_headings, more_cells) = if file is :grants {
    (",buyer,type", ",K,exclusive")
  } else {
    ("", "")
  }

  dates = each("2027-01-01,2027-12-31", "2027-01-01,perpetual", "2027-02-30,perpetual")
  (notes, note) = each(("", ""), (",", ","), (",notes", ","), (",notes,by", ",signed,Ann"))

  // No two cells are alike, or as headings they'd be refused for that.
  row = "New,A,BE,Dutch,TV,{dates}{more_cells}{note}"
  text = "{header}{more_headings}{notes}{each("", "\n", "\r\n")}{row}"
  expect counts_or_is_refused(file, text)
  for first in 0..=text.size {
    for second in first..=text.size {
      damaged = "{text[..first]}\"{text[first..second]}\"{text[second..]}"
      expect counts_or_is_refused(file, damaged)
    }
  }
}

fn counts_or_is_refused(file: File, text: Str) -> Bool {
  catalog = parse(with_file(file, text)) catch sheet.Refused(_) { return true }
  catalog.clauses_by_title[0].size == 1
}

test "a heading may have anything but a date, and even that in names.csv and groups.csv" {
  file = each(File.all)
  (heading, has_date) = each(
    ("2030-01-01", true),
    ("as of 2030-01-01?", true),
    ("é12030-01-012", true),
    ("notes for 2027", false),
    ("2030-01", false),
    ("2027-2030", false),
    ("2030-01-1", false),
    ("2030/01/01", false),
    ("YYYY-MM-DD", false),
  )
  text = "{sample_lines(file).0},{heading}{each("", "\n")}"
  is_mistake = has_date and file is :owned | :grants | :holdbacks
  expect mistakes_with(file, text) == if is_mistake { [file.place(1)] } else { [] }
}
