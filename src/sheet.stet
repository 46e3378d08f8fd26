// Reads the rows of a CSV file, and says where its mistakes are.

import csv
import unicode
import ./names { Mistake }

// A name is a Literal so that a path trusts it. As a Str, it would rule out a file that's a link
// which comes back into the folder from above.
pub table File | file_name: Literal | has_contracts: Bool {
  names        | "names.csv"        | false
  groups       | "groups.csv"       | false
  owned        | "owned.csv"        | true
  grants       | "grants.csv"       | true
  holdbacks    | "holdbacks.csv"    | true
}

// Each message begins with its file and line.
pub data Refused { messages: List<Text> }

pub fn File.path_in(self, folder: Path) -> Path { "{folder}/{@file_name}" }

pub fn File.place(self, line: Size) -> Text { "{@file_name}:{line}" }

pub fn File.refuse(self, line: Size, message: Str) -> Refused {
  Refused { messages: ["{@place(line)}: {message}"] }
}

// Carries on past a row that `visit` rejects, so that the user can mend them all at once.
pub fn each_row(file: File, text: Str, columns: [Str], visit: fn(csv.Reader) fails Mistake) {
  // A row with a mistake is never just skipped, since the report would then offer what it covers.
  claim if succeeds { visit_row never failed and csv.Reader.next never failed }

  // It reads to the end of the file, with a reader that has the columns.
  claim if succeeds {
    last csv.Reader.next(reader) returned false
      and every column in columns { reader.names.has(column) }
  }

  // It moves on from a row unvisited only if all of it is blank. The readers that have no column
  // names are those that empty the blank headings.
  claim before csv.Reader.next(reader) {
    reader.names.is_empty()
      or (every value in reader.row { value.is_blank() })
      or visit_row(row: reader) called
  }

  // It reads the text that it was given, apart from any headings that had to be emptied.
  claim before csv.named_reader(source) {
    source == text or any with_blank_headings_emptied(given) returned emptied {
      given == text and emptied == source
    }
  }

  var messages = List<Text>()
  {
    emptied = with_blank_headings_emptied(text)
    var row = read_header(file, emptied else text, columns)
    while row.next() {
      invariant if messages.is_empty() { visit_row never failed }

      if row.row.all(value => value.is_blank()) { continue }
      visit_row(row, columns, visit) catch e {
        messages.push("{file.place(row.line)}: {e.message}")
      }
    }
  } catch csv.ParseError(e) {
    messages.push("{file.place(e.line)}: {e.kind.message()}")
  }

  if messages.size > 0 { fail Refused { messages } }
}

// This is a function because the claims of `each_row` have to name it. They can't name `visit`.
fn visit_row(row: csv.Reader, columns: [Str], visit: fn(csv.Reader) fails Mistake) {
  claim if succeeds {
    check_no_row_is_hidden returned _ and check_cells_have_headings(row) returned _
  }

  check_no_row_is_hidden(row.row, columns.size)
  visit(row)
  check_cells_have_headings(row)
}

// Checks the header, and returns a reader for the rows below it.
fn read_header(file: File, text: Str, columns: [Str]) -> csv.Reader {
  claim if succeeds {
    every column in columns { result.names.has(column) }
  }

  var reader = csv.named_reader(text, ',')
  check_no_row_is_hidden(reader.names, columns.size) catch e {
    fail file.refuse(reader.line, e.message)
  }

  reader.rename_columns(names.key)
  for column in columns {
    if not reader.names.has(column) {
      fail file.refuse(reader.line, "the column \"{column}\" is missing")
    }
  }

  for heading in reader.names {
    if file.has_contracts and find_date(heading) is some(date) {
      message = "a heading has the date {date}, so a row may have run into the header"
      fail file.refuse(reader.line, message)
    }
  }

  reader
}

// The reader lets only an empty heading be repeated, and not one of spaces. Returns none if the
// text will do as it is.
fn with_blank_headings_emptied(text: Str) -> Text? {
  var header = csv.reader(text, ','), changes = List<csv.Change>()
  if not header.next() { return none }
  for at, heading in header.row {
    if heading != "" and heading.is_blank() { changes.push(:set(header.row_number, at, "")) }
  }

  if changes.size < 2 { return none }
  csv.with_changes(text, csv.Writer.for_programs(','), changes) catch csv.MissingRow(_) {
    panic("the header was just read")
  }
}

pub fn cell(row: csv.Reader, column: Str) -> Text {
  unicode.trim(row.get(column) else panic("each_row has checked the columns"))
}

// Two stray quotes, such as ditto marks, are valid CSV for a cell that takes in all between them.
// That's at least the rest of one row and the start of another, so it has a whole row's commas.
fn check_no_row_is_hidden(cells: [Text], needed_columns: Size) {
  for value in cells {
    if (value.has('\n') or value.has('\r')) and value.count(",") >= needed_columns - 1 {
      fail Mistake { message: "a quoted cell takes in what looks like a later row" }
    }
  }
}

// What's under a blank heading has probably spilled over from another column.
fn check_cells_have_headings(row: csv.Reader) {
  for at, value in row.row {
    if row.names[at].is_blank() and not value.is_blank() {
      fail Mistake {
        message: "\"{names.tidy(value)}\" is in column {at + 1}, which has no heading",
      }
    }
  }
}

// Only the form matters, since a row whose date doesn't exist mustn't be lost either.
fn find_date(text: Str) -> Str? {
  form = "0000-00-00"
  masked = text.bytes.map(byte => if byte.is_digit() { '0' } else { byte })
  at = try masked.find_bytes(form)
  text[at..at + form.size]
}
