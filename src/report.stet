// Lays out one title's part of the report.

import bitset { BitSet }
import printf
import ./availability { ByLanguage }
import ./labels
import ./request { Request }
import ./rights { Clause, Id }
import ./timeline { Status, Window }
import ./vocabulary { Vocabulary }

pub fn of_title(known: Vocabulary, title: Id, clauses: [Clause], asked: Request) -> Text {
  var body = ""
  for part in availability.by_territory(clauses, asked.query) {
    details = of_territory(known, part.answer)
    if details.is_empty() { continue }
    body += "\n" + line(1, heading(known, asked, part.ids)) + details
  }

  if body.is_empty() { body = "\n" + line(1, "No owned rights to show.") }
  line(0, "== {known.titles.singles[title]} ==") + body
}

fn heading(known: Vocabulary, asked: Request, positions: [Id]) -> Text {
  territories = positions.sorted().map(at => asked.query.territories[at])
  match asked.view {
    :country => {
      countries = BitSet.of(territories.flat_map(territory => territory.countries))
      "Countries: {labels.of_set(known.countries, countries)}"
    }
    :group => "Groups: " + territories.map(territory => territory.name).join("; ")
  }
}

fn of_territory(known: Vocabulary, by_language: ByLanguage) -> Text {
  var text = ""
  for languages in by_language {
    language_names = labels.of_set(known.languages, BitSet.of(languages.ids))
    for media in languages.answer {
      rows = media.answer.filter_map(of_window)
      if rows.is_empty() { continue }
      medium_names = labels.of_set(known.media, BitSet.of(media.ids))
      text += line(2, "Languages: {language_names} | Media: {medium_names}")
      for row in rows { text += line(3, row) }
    }
  }

  text
}

fn of_window(window: Window) -> Text? {
  status = try wording(window.standing.status)
  dates = labels.of_period(window.period).pad_end("2027-01-01 to 2027-12-31".size)
  var reasons = window.standing.blockers.map(labels.of_contract)
  if not window.standing.is_wholly_owned { reasons.push("not owned in every country") }
  if reasons.is_empty() { return "{dates}  {status}" }
  "{dates}  {status.pad_end("nonexclusive only".size)}  {reasons.join("; ")}"
}

// What isn't owned is left out of the report.
table wording(status: Status) -> Str? {
  :available         => "available"
  :nonexclusive_only => "nonexclusive only"
  :in_part_only      => "in part only"
  :blocked           => "blocked"
  :unowned           => none
}

// The names come from files, and mustn't be able to control the terminal.
fn line(depth: Size, text: Str) -> Text {
  "{"  ".repeat(depth)}{printf.replace_control_chars(text)}\n"
}
