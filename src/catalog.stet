// Reads the rights owned, the grants and the holdbacks.

import bitset { BitSet }
import csv
import time
import unicode
import ./names { Mistake, Names }
import ./rights { Clause, Contract, Day, Extent, Id, Kind, Period }
import ./sheet { File, cell }
import ./vocabulary { Vocabulary }

// The text of each file.
pub data Sources { names: Text, groups: Text, owned: Text, grants: Text, holdbacks: Text }

pub data Catalog { known: Vocabulary, clauses_by_title: List<List<Clause>> }

const clause_columns: List<Str> = [
  "contract", "title", "territories", "languages", "media", "start", "end",
]

pub fn parse(sources: Sources) -> Catalog {
  claim if succeeds { sheet.each_row never failed }

  // No file of contracts is left unread.
  claim if succeeds {
    sheet.each_row(file: :owned, text: sources.owned) returned _
      and sheet.each_row(file: :grants, text: sources.grants) returned _
      and sheet.each_row(file: :holdbacks, text: sources.holdbacks) returned _
  }

  // A type is never guessed.
  claim before Catalog.add(_, row, kind, _) { is_type_of(kind, row) }

  known = vocabulary.parse(sources.names, sources.groups)
  clauses_by_title = List.filled(known.titles.singles.size, List<Clause>())
  var catalog = Catalog { known, clauses_by_title }

  sheet.each_row(:owned, sources.owned, clause_columns, row => catalog.add(row, owned_kind(row)))
  sheet.each_row(:grants, sources.grants, clause_columns + ["buyer", "type"], row => {
    catalog.add(row, grant_kind(row), required(row, "buyer"))
  })

  sheet.each_row(:holdbacks, sources.holdbacks, clause_columns, row => catalog.add(row, :holdback))
  catalog
}

spec fn has_type(row: csv.Reader, word: Str) -> Bool {
  row.get("type") is some(text) and names.key(unicode.trim(text)) == word
}

spec fn is_type_of(kind: Kind, row: csv.Reader) -> Bool {
  match kind {
    :owned_exclusively => not row.names.has("type") or has_type(row, "exclusive")
    :exclusive => has_type(row, "exclusive")
    :owned_nonexclusively | :nonexclusive =>
      has_type(row, "nonexclusive") or has_type(row, "non-exclusive")
    :holdback => true
  }
}

spec fn is_cell(set: BitSet, row: csv.Reader, column: Str, known: Names) -> Bool {
  required(row, column) returns text
    and names.parse_list(text) returns list
    and known.accepts(list)
    and every id: Id { set.has(id) == known.is_listed(list, id) }
}

spec fn is_date(day: Day, text: Str) -> Bool {
  time.Date.parse(text) is some(date) and date.day_number() == day
}

spec fn is_read_from(clause: Clause, row: csv.Reader, known: Vocabulary) -> Bool {
  is_cell(clause.extent.countries, row, "territories", known.countries)
    and is_cell(clause.extent.languages, row, "languages", known.languages)
    and is_cell(clause.extent.media, row, "media", known.media)
    and required(row, "start") returns start
    and required(row, "end") returns end
    and is_date(clause.extent.period.first, start)
    and if end.equals_no_case_ascii("perpetual") {
      clause.extent.period.last == rights.last_day
    } else {
      is_date(clause.extent.period.last, end)
    }
}

fn Catalog.add(edit self, row: csv.Reader, kind: Kind, buyer: Str = "") {
  // The row becomes one more clause of its own title, and no clause is lost.
  claim if succeeds {
    title = @known.titles.id(required(row, "title"))
    @clauses_by_title.size == (old @clauses_by_title).size
      and title < @clauses_by_title.size
      and every at, clauses in @clauses_by_title {
        before = (old @clauses_by_title)[at]
        if at == title {
          clauses.size == before.size + 1
            and identical(clauses[..before.size], before[..])
            and is_read_from(clauses[before.size], row, @known)
            and clauses[before.size].contract.value
              == Contract { kind, name: required(row, "contract"), buyer }
            and clauses[before.size].line == row.line
        } else {
          identical(clauses, before)
        }
      }
  }

  title = @known.titles.id(required(row, "title"))
  @clauses_by_title[title].push(Clause {
    contract: Frozen.of(Contract { kind, name: required(row, "contract"), buyer }),
    line: row.line,
    // allow(slow-guard): The test that a set isn't empty stops at its first member.
    extent: Extent {
      countries: selection(row, "territories", @known.countries),
      languages: selection(row, "languages", @known.languages),
      media: selection(row, "media", @known.media),
      period: parse_period(required(row, "start"), required(row, "end")),
    },
  })
}

// An empty cell could mean "all", "none" or "not known yet", so it's never accepted.
fn required(row: csv.Reader, column: Str) -> Text {
  value = names.tidy(cell(row, column))
  if value.is_empty() {
    fail Mistake { message: "the cell for \"{column}\" is empty" }
  }

  value
}

fn selection(row: csv.Reader, column: Str, among: Names) -> BitSet {
  among.select(required(row, column))
}

// The type column is optional in owned.csv.
fn owned_kind(row: csv.Reader) -> Kind {
  if not row.names.has("type") {
    check_no_type_is_ignored(row)
    return :owned_exclusively
  }

  if is_exclusive(row) { :owned_exclusively } else { :owned_nonexclusively }
}

fn grant_kind(row: csv.Reader) -> Kind {
  if is_exclusive(row) { :exclusive } else { :nonexclusive }
}

fn is_exclusive(row: csv.Reader) -> Bool {
  word = cell(row, "type")
  exclusivity = parse_type(word)
    else fail Mistake { message: "the type \"{word}\" isn't exclusive or nonexclusive" }
  exclusivity is :exclusive
}

// A row with no type is exclusive, so a misspelled heading could offer what we don't have.
fn check_no_type_is_ignored(row: csv.Reader) {
  for at, value in row.row {
    // Its first letter rules out most notes, which would be slow to make keys of.
    word = unicode.trim(value)
    if word.get(0) is not some('n' | 'N') or clause_columns.has(row.names[at]) { continue }
    if parse_type(word) is some(:nonexclusive) {
      message = "\"{word}\" in column {at + 1} would be ignored, so head the column \"type\""
      fail Mistake { message }
    }
  }
}

// What the type column says, in owned.csv or grants.csv.
type Exclusivity = exclusive | nonexclusive

fn parse_type(word: Str) -> Exclusivity? {
  match names.key(word) {
    "exclusive" => :exclusive
    "nonexclusive" | "non-exclusive" => :nonexclusive
    else => none
  }
}

fn parse_period(start: Str, end: Str) -> Period {
  first = parse_day(start)
  last = if end.equals_no_case_ascii("perpetual") { rights.last_day } else { parse_day(end) }
  if last < first {
    fail Mistake { message: "it ends on {end}, before it starts on {start}" }
  }

  Period { first, last }
}

fn parse_day(text: Str) -> Day {
  date = time.Date.parse(text)
    else fail Mistake { message: "\"{text}\" isn't a date like 2027-01-31" }
  date.day_number()
}
