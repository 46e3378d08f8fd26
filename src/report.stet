// Lays out the report, or the answer to a deal, a title at a time.

import bitset { BitSet }
import printf
import ./availability { ByLanguage }
import ./conflicts
import ./counteroffers { Counteroffers }
import ./deals { Deal, Reason }
import ./labels
import ./ownership { Lack }
import ./request { Request }
import ./rights { Clause, Extent, Id, Kind }
import ./scraps { MinDays }
import ./sheet
import ./timeline { Status, Window }
import ./vocabulary { Vocabulary }

// Writes a title's heading and its conflicts, and returns how many there are. All are shown,
// whichever of the title's rights were asked for.
pub fn write_title<E>(
  known: Vocabulary,
  title: Id,
  clauses: [Clause],
  add: fn([u8]) fails E,
) -> Size {
  claim if succeeds { (result == 0) == conflicts.can_be_honored(clauses) }

  add(line(0, "== {known.titles.singles[title]} =="))
  flags = conflict_flags(known, clauses)
  for text in flags { add(text) }
  flags.size
}

fn conflict_flags(known: Vocabulary, clauses: [Clause]) -> List<Text> {
  claim result.is_empty() == conflicts.can_be_honored(clauses)

  found = conflicts.find(clauses)
  clashes = found.clashes.map(clash => {
    first = clauses[clash.first]
    second = clauses[clash.second]
    shared = rights.overlap(first.extent, second.extent)
    flag(known, "{cite(first)} overlaps {cite(second)}", shared)
  })

  overreaches = found.overreaches.map(overreach => {
    flag(known, "{cite(clauses[overreach.grant])} {charge(overreach.lack)}", overreach.extent)
  })

  clashes + overreaches
}

table charge(lack: Lack) -> Str {
  :ownership   => "grants what isn't owned"
  :exclusivity => "grants what isn't owned exclusively"
}

fn flag(known: Vocabulary, summary: Str, extent: Extent) -> Text {
  "\n" + entry(known, 1, "CONFLICT: {summary}", extent)
}

// A line, and under it the rights that it's about.
fn entry(known: Vocabulary, depth: Size, summary: Str, extent: Extent) -> Text {
  details = [
    labels.of_set(known.countries, extent.countries),
    labels.of_set(known.languages, extent.languages),
    labels.of_set(known.media, extent.media),
    labels.of_period(extent.period),
  ]

  line(depth, summary) + line(depth + 1, "in " + details.join(" | "))
}

fn cite(clause: Clause) -> Text {
  "{labels.of_contract(clause.contract)} at {file_of(clause.contract.kind).place(clause.line)}"
}

table file_of(kind: Kind) -> sheet.File {
  :owned_exclusively or :owned_nonexclusively => :owned
  :holdback                                   => :holdbacks
  :exclusive or :nonexclusive                 => :grants
}

// Passes the text to `add` a piece at a time, since it can be hundreds of megabytes.
pub fn write_rights<E>(
  known: Vocabulary,
  clauses: [Clause],
  asked: Request,
  add: fn([u8]) fails E,
) {
  var is_any_shown = false
  for part in availability.by_territory(clauses, asked.query) {
    details = of_territory(known, part.answer, asked.min_days)
    if details.is_empty() { continue }
    add("\n" + line(1, heading(known, asked, part.ids)))
    add(details)
    is_any_shown = true
  }

  if not is_any_shown { add("\n" + line(1, "No owned rights to show.")) }
}

fn heading(known: Vocabulary, asked: Request, positions: [Id]) -> Text {
  territories = positions.sorted().map(at => asked.query.territories[at])
  match asked.view {
    :country => {
      countries = BitSet.of(territories.flat_map(territory => territory.countries))
      "Countries: {labels.of_set(known.countries, countries)}"
    }
    :group => "Groups: " + territories.map(territory => territory.name).join("; ")
  }
}

fn of_territory(known: Vocabulary, by_language: ByLanguage, min_days: MinDays) -> Text {
  var text = ""
  for languages in by_language {
    language_names = labels.of_set(known.languages, BitSet.of(languages.ids))
    for media in languages.answer {
      rows = of_windows(media.answer, min_days)
      if rows.is_empty() { continue }
      medium_names = labels.of_set(known.media, BitSet.of(media.ids))
      text += line(2, "Languages: {language_names} | Media: {medium_names}")
      for row in rows { text += line(3, row) }
    }
  }

  text
}

fn of_windows(windows: [Window], min_days: MinDays) -> List<Text> {
  var rows = List<Text>()
  for at, window in windows {
    if scraps.is_scrap(windows, at, min_days) { continue }
    if of_window(window) is some(row) { rows.push(row) }
  }

  rows
}

fn of_window(window: Window) -> Text? {
  status = try wording(window.standing.status)
  dates = labels.of_period(window.period).pad_end("2027-01-01 to 2027-12-31".size)
  var reasons = window.standing.blockers.map(labels.of_contract)
  if not window.standing.is_wholly_owned { reasons.push("not owned in every country") }
  if window.standing.lacks_exclusivity { reasons.push("not owned exclusively") }
  if reasons.is_empty() { return "{dates}  {status}" }
  "{dates}  {status.pad_end("nonexclusive only".size)}  {reasons.join("; ")}"
}

// What isn't owned is left out of the report.
table wording(status: Status) -> Str? {
  :available         => "available"
  :nonexclusive_only => "nonexclusive only"
  :in_part_only      => "in part only"
  :blocked           => "blocked"
  :unowned           => none
}

// Returns whether the deal can be sold.
pub fn write_answer<E>(
  known: Vocabulary,
  clauses: [Clause],
  deal: Deal,
  add: fn([u8]) fails E,
) -> Bool {
  claim if succeeds { result == deals.can_be_sold(clauses, deal) }

  obstacles = deals.obstacles(clauses, deal)
  is_yes = obstacles.is_empty()
  add("\n" + line(1, if is_yes { "YES" } else { "NO" }))
  for obstacle in obstacles {
    add(entry(known, 2, of_reason(clauses, obstacle.reason), obstacle.extent))
  }

  for sold in deals.already_sold(clauses, deal) {
    add(entry(known, 2, "Already sold: {cite(clauses[sold.row])}", sold.extent))
  }

  if not is_yes {
    add(of_counteroffers(known, counteroffers.find(clauses, deal)))
  }

  is_yes
}

fn of_reason(clauses: [Clause], reason: Reason) -> Text {
  match reason {
    :row(at) => cite(clauses[at])
    :lack(:ownership) => "not owned"
    :lack(:exclusivity) => "not owned exclusively"
  }
}

fn of_counteroffers(known: Vocabulary, offers: Counteroffers) -> Text {
  var text = ""
  if offers.only_in is some(countries) {
    text += line(2, "Only in: {labels.of_set(known.countries, countries)}")
  }

  if offers.shorter is some(period) { text += line(2, "Shorter: {labels.of_period(period)}") }
  if offers.later is some(period) { text += line(2, "Later: {labels.of_period(period)}") }
  text
}

pub fn tally(known: Vocabulary, sellable: [Id], checked_count: Size) -> Text {
  titles = sellable.map(title => line(1, known.titles.singles[title]))
  "\n" + line(0, "Can be sold: {sellable.size} of {checked_count}") + titles.join("")
}

// The names come from files, and mustn't be able to control the terminal.
fn line(depth: Size, text: Str) -> Text {
  "{"  ".repeat(depth)}{printf.replace_control_chars(text)}\n"
}
