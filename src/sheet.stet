// Reads the rows of a CSV file, and says where its mistakes are.

import csv
import unicode
import ./names { Mistake }

pub table File | file_name: Str {
  names        | "names.csv"
  groups       | "groups.csv"
  owned        | "owned.csv"
  grants       | "grants.csv"
  holdbacks    | "holdbacks.csv"
}

// Each message begins with its file and line.
pub data Refused { messages: List<Text> }

pub fn File.place(self, line: Size) -> Text { "{@file_name}:{line}" }

pub fn File.refuse(self, line: Size, message: Str) -> Refused {
  Refused { messages: ["{@place(line)}: {message}"] }
}

// Carries on past a row that `visit` rejects, so that the user can mend them all at once.
pub fn each_row(file: File, text: Str, columns: [Str], visit: fn(csv.Reader) fails Mistake) {
  // A row with a mistake is never just skipped, since the report would then offer what it covers.
  claim if succeeds { visit_row never failed and csv.Reader.next never failed }

  var messages = List<Text>()
  {
    var row = csv.named_reader(text, ',')
    row.rename_columns(names.key)
    for column in columns {
      if not row.names.has(column) { fail file.refuse(1, "the column \"{column}\" is missing") }
    }

    while row.next() {
      invariant if messages.is_empty() { visit_row never failed }

      if row.row.all(value => value.is_blank()) { continue }
      visit_row(row, visit) catch e { messages.push("{file.place(row.line)}: {e.message}") }
    }
  } catch csv.ParseError(e) {
    messages.push("{file.place(e.line)}: {e.kind.message()}")
  }

  if messages.size > 0 { fail Refused { messages } }
}

// A claim can name the calls of a function, but not those of a closure.
fn visit_row(row: csv.Reader, visit: fn(csv.Reader) fails Mistake) { visit(row) }

pub fn cell(row: csv.Reader, column: Str) -> Text {
  unicode.trim(row.get(column) else panic("each_row has checked the columns"))
}

// Two stray quotes in one column, such as ditto marks, are valid CSV for a cell that takes in the
// rows between them. Its first line then has the rest of one row, and its last the start of
// another.
pub fn may_hide_a_row(row: csv.Reader) -> Bool {
  for column, value in row.row {
    (first_line, some(_)) = value.cut('\n') else continue
    (_, some(last_line)) = value.cut_last('\n') else continue
    if first_line.count(",") == row.row.size - 1 - column and last_line.count(",") == column {
      return true
    }
  }

  false
}
