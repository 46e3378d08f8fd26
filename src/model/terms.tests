// The model's own terms for a catalog, for what's asked of it, and for the answers.

pub const titles: List<Text> = ["One", "Two", "Three"]

// A contract or an option may name any of these dates.
pub const dates: List<Text> = ["2028-02-27", "2028-02-28", "2028-02-29", "2028-03-01", "2028-03-02"]

// The days that are judged. "perpetual" sorts last, and stands for all the later ones.
pub const days: List<Text> = dates + ["2028-03-03", "perpetual"]

// Every contract treats the days from 2028-03-03 on alike, so no later start is worth trying. These
// are enough for the longest deal that starts on that day.
pub const calendar: List<Text> =
  dates + ["2028-03-03", "2028-03-04", "2028-03-05", "2028-03-06", "2028-03-07"]

fn days_of(period: Str) -> List<Text> {
  (first, some(last)) = period.cut_text(" to ") else panic("a period has two ends")
  expect days.has(first) and days.has(last) and first <= last and first != "perpetual"
  days.filter(day => first <= day[..] <= last)
}

// All the names of one kind. Only countries have groups.
pub data Lexicon { names: List<Text>, groups: Map<Text, List<Text>> = Map() }

pub fn Lexicon.members(self, name: Str) -> List<Text> {
  if name is "all" | "all listed" { return @names }
  if @groups.get(name) is some(members) { return members }
  expect @names.has(name)
  [name]
}

pub fn Lexicon.expand(self, list: Str) -> List<Text> {
  (before, after) = list.cut_text(" except ")
  included = before.split_text("; ").list().flat_map(name => @members(name))
  var excepted = List<Text>()
  if after is some(names) {
    excepted = names.split_text("; ").list().flat_map(name => @members(name))
  }

  @names.filter(name => included.has(name) and not excepted.has(name))
}

pub data World { countries: Lexicon, languages: Lexicon, media: Lexicon, groups_csv: Text }

// Each right is written like "C1 L0 M2 2028-02-27".
pub fn World.rights(self, places: [Text], languages: Str, media: Str, period: Str) -> Set<Text> {
  in_media = @media.expand(media)
  on_days = days_of(period)
  var rights = Set<Text>()
  for language in @languages.expand(languages) {
    for place in places {
      for medium in in_media {
        for day in on_days { rights.add("{place} {language} {medium} {day}") }
      }
    }
  }

  rights
}

pub table Kind         | type_cell: Str {
  owned_exclusively    | "exclusive"
  owned_nonexclusively | "nonexclusive"
  exclusive            | "exclusive"
  nonexclusive         | "nonexclusive"
  holdback             | "holdback"
}

pub data Row {
  title: Text,
  kind: Kind,
  contract: Text,
  buyer: Text,
  place: Text,  // Its file and line.
  cells: Text,  // Its line, as it's written to that file.
  rights: Set<Text>,
}

pub fn Row.label(self) -> Text {
  if @kind is :holdback {
    "{@contract} (holdback)"
  } else {
    "{@contract} ({@kind.name} to {@buyer})"
  }
}

pub fn Row.citation(self) -> Text { "{@label()} at {@place}" }

pub fn Row.is_grant(self) -> Bool { @kind is :exclusive | :nonexclusive }

pub fn Row.is_owned(self) -> Bool { @kind is :owned_exclusively | :owned_nonexclusively }

pub fn Row.is_to(self, buyer: Text?) -> Bool {
  @is_grant() and buyer is some(name) and name.trim().lower_ascii() == @buyer.lower_ascii()
}

// What a command line asks for, and the options that say so.
pub data Question {
  options: Text = "",
  titles: List<Text> = titles,
  territories: Text = "all",
  languages: Text = "all",
  media: Text = "all",
  first: Text = dates[0],
  last: Text = "perpetual",
  min_days: Size = 1,
}

// A deal's first and last days are positions in the calendar. Without a last, it's perpetual.
pub data Deal {
  kind: Text,
  buyer: Text?,
  territories: Text,
  languages: Text,
  media: Text,
  first: Size,
  last: Size?,
}

pub fn Deal.end(self) -> Text {
  if @last is some(last) { calendar[last] } else { "perpetual" }
}

pub fn Deal.period(self) -> Text { "{calendar[@first]} to {@end()}" }

pub fn Deal.options(self) -> Text {
  var options = "--sell {@kind} --from {calendar[@first]}"
  if @last is not none { options += " --to {@end()}" }
  if @buyer is some(buyer) { options += " --buyer '{buyer}'" }
  if @territories != "all" { options += " --territories '{@territories}'" }
  if @languages != "all" { options += " --languages '{@languages}'" }
  if @media != "all" { options += " --media '{@media}'" }
  options
}

// What the report says of one title.
pub data Findings {
  title: Text,
  verdicts: Map<Text, List<Text>> = Map(),
  conflicts: Set<Text> = Set(),
}

// A line of an answer, and the rights that it's about.
pub data Entry { summary: Text, rights: Set<Text> }

// What the answer to a deal says of one title. `Only in` names each country by itself.
pub data Answer {
  findings: Findings,
  verdict: Text,
  entries: List<Entry> = [],
  offers: List<Text> = [],
}
