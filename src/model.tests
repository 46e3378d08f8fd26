// Checks the printed report against a model that judges each right on each day by itself. The model
// is written from SPEC.md, NOTES.md and README.md, and shares no code with the program.
import random
import server/scenarios { read_file, run_command, write_file }
import ./main

const titles: List<Text> = ["One", "Two", "Three"]

// A contract or an option may name any of these dates.
const dates: List<Text> = ["2028-02-27", "2028-02-28", "2028-02-29", "2028-03-01", "2028-03-02"]

// The days that are judged. "perpetual" sorts last, and stands for all the later ones.
const days: List<Text> = dates + ["2028-03-03", "perpetual"]

// All the names of one kind. Only countries have groups.
type Lexicon { names: List<Text>, groups: Map<Text, List<Text>> = Map() }

fn numbered(prefix: Str, count: Size) -> Lexicon {
  Lexicon { names: List.filled_by(count, at => "{prefix}{at}") }
}

fn Lexicon.members(self, name: Str) -> List<Text> {
  if name is "all" | "all listed" { return @names }
  if @groups.get(name) is some(members) { return members }
  expect @names.has(name)
  [name]
}

fn Lexicon.expand(self, list: Str) -> List<Text> {
  (before, after) = list.cut_text(" except ")
  included = before.split_text("; ").list().flat_map(name => @members(name))
  var excepted = List<Text>()
  if after is some(names) {
    excepted = names.split_text("; ").list().flat_map(name => @members(name))
  }

  @names.filter(name => included.has(name) and not excepted.has(name))
}

fn pick(edit rng: random.Rng, choices: [Text]) -> Text { choices[rng.below(choices.size)] }

fn Lexicon.random_name(self, edit rng: random.Rng) -> Text {
  pick(edit rng, if @groups.size > 0 and rng.below(2) == 0 { @groups.keys() } else { @names })
}

// Returns a list that the program has to accept. Half begin with "all", so that they often overlap.
fn Lexicon.random_list(self, edit rng: random.Rng) -> Text {
  var list = "all"
  if rng.below(2) == 0 {
    list = List.filled_by(1 + rng.below(3), _ => @random_name(edit rng)).join("; ")
  }

  for _ in 0..rng.below(3) {
    separator = if list.contains(" except ") { "; " } else { " except " }
    narrowed = list + separator + @random_name(edit rng)
    if 0 < @expand(narrowed).size < @expand(list).size { list = narrowed }
  }

  list
}

type World { countries: Lexicon, languages: Lexicon, media: Lexicon, groups_csv: Text }

// A group may be made of earlier ones, and its row may come before theirs.
fn random_world(edit rng: random.Rng, sizes: (Size, Size, Size)) -> World {
  var countries = numbered("C", sizes.0), group_rows = List<Text>()
  for name in ["North", "Coast", "Union", "Rest"] {
    list = countries.random_list(edit rng)
    countries.groups[name] = countries.expand(list)
    group_rows.push("{name},{list}\n")
  }

  rng.shuffle(edit group_rows)
  World {
    countries,
    languages: numbered("L", sizes.1),
    media: numbered("M", sizes.2),
    groups_csv: "group,members\n" + group_rows.join(""),
  }
}

fn days_of(period: Str) -> List<Text> {
  (first, some(last)) = period.cut_text(" to ") else panic("a period has two ends")
  expect days.has(first) and days.has(last) and first <= last and first != "perpetual"
  days.filter(day => first <= day[..] <= last)
}

// Returns a first date and a last day, which may be "perpetual".
fn random_ends(edit rng: random.Rng) -> (Text, Text) {
  first = pick(edit rng, dates)
  (first, pick(edit rng, dates.filter(date => date >= first) + ["perpetual"]))
}

// Each right is written like "C1 L0 M2 2028-02-27".
fn World.rights(self, places: [Text], languages: Str, media: Str, period: Str) -> Set<Text> {
  in_media = @media.expand(media)
  on_days = days_of(period)
  var rights = Set<Text>()
  for language in @languages.expand(languages) {
    for place in places {
      for medium in in_media {
        for day in on_days { rights.add("{place} {language} {medium} {day}") }
      }
    }
  }

  rights
}

table Kind             | type_cell: Str {
  owned_exclusively    | "exclusive"
  owned_nonexclusively | "nonexclusive"
  exclusive            | "exclusive"
  nonexclusive         | "nonexclusive"
  holdback             | "holdback"
}

type Row {
  title: Text,
  kind: Kind,
  contract: Text,
  buyer: Text,
  place: Text,  // Its file and line.
  cells: Text,  // Its line, as it's written to that file.
  rights: Set<Text>,
}

fn Row.label(self) -> Text {
  if @kind is :holdback {
    "{@contract} (holdback)"
  } else {
    "{@contract} ({@kind.name} to {@buyer})"
  }
}

fn Row.citation(self) -> Text { "{@label()} at {@place}" }

fn Row.is_grant(self) -> Bool { @kind is :exclusive | :nonexclusive }

fn Row.is_owned(self) -> Bool { @kind is :owned_exclusively | :owned_nonexclusively }

fn World.random_row(self, edit rng: random.Rng, kinds: [Kind], place: Str) -> Row {
  title = pick(edit rng, titles)
  kind = kinds[rng.below(kinds.size)]
  contract = pick(edit rng, ["K1", "K2", "K3", "k1"])
  buyer = pick(edit rng, ["Ann", "Bo"])
  places = @countries.random_list(edit rng)
  languages = @languages.random_list(edit rng)
  media = @media.random_list(edit rng)
  (first, last) = random_ends(edit rng)
  scope = "{title},{places},{languages},{media},{first},{last}"
  cells = "{contract},{buyer},{kind.type_cell},{scope}\n"
  rights = @rights(@countries.expand(places), languages, media, "{first} to {last}")
  Row { title, kind, contract, buyer, place, cells, rights }
}

fn World.random_rows(
  self,
  edit rng: random.Rng,
  file: Str,
  kinds: [Kind],
  limit: Size,
) -> List<Row> {
  List.filled_by(rng.below(limit + 1), at => @random_row(edit rng, kinds, "{file}:{at + 2}"))
}

// What a command line asks for, and the options that say so.
type Question {
  options: Text = "",
  titles: List<Text> = titles,
  territories: Text = "all",
  languages: Text = "all",
  media: Text = "all",
  first: Text = dates[0],
  last: Text = "perpetual",
  min_days: Size = 1,
}

// Each option is given half of the time.
fn World.random_question(self, edit rng: random.Rng) -> Question {
  var asked = Question {}
  if rng.below(2) == 0 {
    named = List.filled_by(1 + rng.below(2), _ => pick(edit rng, titles))
    asked.titles = titles.filter(title => named.has(title))
    for title in named { asked.options += " --title {title}" }
  }

  if rng.below(2) == 0 {
    asked.territories = @countries.random_list(edit rng)
    asked.options += " --territories '{asked.territories}'"
  }

  if rng.below(2) == 0 {
    asked.languages = @languages.random_list(edit rng)
    asked.options += " --languages '{asked.languages}'"
  }

  if rng.below(2) == 0 {
    asked.media = @media.random_list(edit rng)
    asked.options += " --media '{asked.media}'"
  }

  (first, last) = random_ends(edit rng)
  if rng.below(2) == 0 {
    asked.first = first
    asked.options += " --from {first}"
  }

  if rng.below(2) == 0 and last != "perpetual" {
    asked.last = last
    asked.options += " --to {last}"
  }

  asked
}

fn World.places(self, asked: Question, view: Str) -> List<Text> {
  countries = @countries.expand(asked.territories)
  if view == "country" { return countries }
  @countries.groups.keys().filter(group => @countries.members(group).all(one => countries.has(one)))
}

fn is_under(rows: [Row], kind: Kind, right: Str) -> Bool {
  rows.any(row => row.kind == kind and row.rights.has(right))
}

fn is_owned(rows: [Row], right: Str) -> Bool {
  rows.any(row => row.is_owned() and row.rights.has(right))
}

// Returns the status and reasons for rights that are sold together, or none if none is owned.
fn verdict(rows: [Row], rights: [Text]) -> List<Text>? {
  owned = rights.filter(right => is_owned(rows, right))
  if owned.is_empty() { return none }
  free = owned.count(
    right => not is_under(rows, :holdback, right) and not is_under(rows, :exclusive, right)
  )
  is_ours_alone = owned.all(right => is_under(rows, :owned_exclusively, right))
  status = if free == 0 {
    "blocked"
  } else if free < rights.size {
    "in part only"
  } else if not is_ours_alone or rights.any(right => is_under(rows, :nonexclusive, right)) {
    "nonexclusive only"
  } else {
    "available"
  }

  in_the_way = rows.filter(row => not row.is_owned() and rights.any(right => row.rights.has(right)))
  var reasons = Set.of(in_the_way.map(row => row.label()))
  if owned.size < rights.size { reasons.add("not owned in every country") }
  var said: List<Text> = [status] + reasons.keys().sorted()
  if not is_ours_alone { said.push("not owned exclusively") }
  said
}

// What the report says of one title.
type Findings { title: Text, verdicts: Map<Text, List<Text>> = Map(), conflicts: Set<Text> = Set() }

fn clash_of(a: Str, b: Str, right: Str) -> Text { "{min(a, b)}, {max(a, b)}: {right}" }

fn is_on_offer(verdicts: Map<Text, List<Text>>, right: Str) -> Bool {
  verdicts.get(right) is some(said) and said[0] is "available" | "nonexclusive only"
}

// Tries every license that's long enough, and has this right's day.
fn can_be_licensed(verdicts: Map<Text, List<Text>>, right: Str, min_days: Size) -> Bool {
  (scope, some(day)) = right.cut_last(' ') else panic("a right has four words")
  for first in 0..days.size {
    for last in first..days.size {
      term = days[first..last + 1]
      is_long_enough = term.size >= min_days or days[last] == "perpetual"
      can_be_sold = term.all(one => is_on_offer(verdicts, "{scope} {one}"))
      if is_long_enough and can_be_sold and term.has(day) { return true }
    }
  }

  false
}

fn World.modeled(self, all_rows: [Row], title: Str, places: [Text], asked: Question) -> Findings {
  rows = all_rows.filter(row => row.title == title)
  var findings = Findings { title }
  for right in @rights(places, asked.languages, asked.media, "{asked.first} to {asked.last}") {
    (place, some(rest)) = right.cut(' ') else panic("a right has four words")
    if verdict(rows, @countries.members(place).map(country => "{country} {rest}")) is some(found) {
      findings.verdicts[right] = found
    }
  }

  if asked.min_days > 1 {
    all = findings.verdicts
    findings.verdicts.retain((right, _) => {
      not is_on_offer(all, right) or can_be_licensed(all, right, asked.min_days)
    })
  }

  for grant in rows.filter(row => row.is_grant()) {
    for right in grant.rights {
      if not is_owned(rows, right) {
        findings.conflicts.add("{grant.citation()} grants what isn't owned: {right}")
      } else if grant.kind is :exclusive and not is_under(rows, :owned_exclusively, right) {
        findings.conflicts.add("{grant.citation()} grants what isn't owned exclusively: {right}")
      }

      for other in rows {
        is_shut_out = other.kind is :exclusive and other.buyer != grant.buyer
        is_held_back =
          other.kind is :holdback and other.contract.lower_ascii() != grant.contract.lower_ascii()
        if other.rights.has(right) and (is_shut_out or is_held_back) {
          findings.conflicts.add(clash_of(grant.citation(), other.citation(), right))
        }
      }
    }
  }

  findings
}

// A window's line begins with its period, which is padded to this width, and then two spaces.
const period_width = "2028-02-27 to 2028-03-02".size

fn World.read_report(self, report: Str) -> List<Findings> {
  sections = report.split_text("== ").list()
  expect sections[0] == ""
  sections[1..].map(section => @read_section(section))
}

fn World.read_section(self, section: Str) -> Findings {
  (title, some(body)) = section.cut_text(" ==\n") else panic("a section begins with its title")
  var findings = Findings { title }
  var places = List<Text>()
  var scope = List<Str>()
  var parties = List<Text>()
  for line in body.lines().map(each => each.trim()) {
    if line.strip_prefix("Countries: ") is some(list) {
      places = @countries.expand(list)
    } else if line.strip_prefix("Groups: ") is some(list) {
      places = list.split_text("; ").map(name => "{name}")
    } else if line.strip_prefix("Languages: ") is some(lists) {
      scope = lists.split_text(" | Media: ").list()
    } else if line.strip_prefix("CONFLICT: ") is some(summary) {
      // Grants of what isn't owned exclusively come last.
      if parties.any(party => party.ends_with("owned exclusively")) {
        expect summary.ends_with("owned exclusively")
      }

      parties = summary.split_text(" overlaps ").map(party => "{party}")
    } else if line.strip_prefix("in ") is some(extent) {
      lists = extent.split_text(" | ").list()
      for right in @rights(@countries.expand(lists[0]), lists[1], lists[2], lists[3]) {
        is_new = findings.conflicts.add("{parties.sorted().join(", ")}: {right}")
        expect is_new
      }
    } else if line is not "" | "No owned rights to show." {
      (status, rest) = line[period_width + "  ".size..].cut_text("  ")
      var said: List<Text> = [status]
      if rest is some(reasons) {
        // Only the last reason's place is laid down.
        listed = reasons.trim().split_text("; ").map(each => "{each}")
        unordered = listed.size - if reasons.ends_with("not owned exclusively") { 1 } else { 0 }
        said += listed[..unordered].sorted() + listed[unordered..]
      }

      for right in @rights(places, scope[0], scope[1], line[..period_width].trim()) {
        expect not findings.verdicts.has(right)
        findings.verdicts[right] = said
      }
    }
  }

  findings
}

fn sheet_of(rows: [Row], type_heading: Str = "type") -> Text {
  "contract,buyer,{type_heading},title,territories,languages,media,start,end\n"
    + rows.map(row => row.cells).join("")
}

fn declared(kind: Str, names: [Text]) -> Text { names.map(name => "{kind},{name}\n").join("") }

// Returns the rows that it wrote. Each world is tried with and without a type column in owned.csv.
fn World.write_random_files(self, edit rng: random.Rng) -> List<Row> {
  has_types = each(false, true)
  var owned_kinds: List<Kind> = [:owned_exclusively]
  if has_types { owned_kinds.push(:owned_nonexclusively) }
  owned = @random_rows(edit rng, "owned.csv", owned_kinds, 15)
  grants = @random_rows(edit rng, "grants.csv", [:exclusive, :nonexclusive], 12)
  holdbacks = @random_rows(edit rng, "holdbacks.csv", [:holdback], 6)
  names = "kind,name\n"
    + declared("title", titles)
    + declared("country", @countries.names)
    + declared("language", @languages.names)
    + declared("medium", @media.names)
  write_file("names.csv", names)
  write_file("groups.csv", @groups_csv)
  write_file("owned.csv", sheet_of(owned, if has_types { "type" } else { "note" }))
  write_file("grants.csv", sheet_of(grants))
  write_file("holdbacks.csv", sheet_of(holdbacks))
  owned + grants + holdbacks
}

// `sizes` has the number of countries, languages and media.
fn check_random_contracts(seed: Size, sizes: (Size, Size, Size)) {
  scenarios.run(main.main, autostart: false, () => {
    var rng = random.new(u64(seed))
    world = random_world(edit rng, sizes)
    rows = world.write_random_files(edit rng)
    for asked in [Question {}, world.random_question(edit rng)] {
      for view in ["country", "group"] { world.check_answer(rows, asked, view) }
    }
  })
}

fn World.check_answer(self, rows: [Row], asked: Question, view: Str) {
  outcome = run_command(". --by {view}{asked.options}")
  places = @places(asked, view)
  if places.is_empty() {
    expect outcome.exit_code == 2 and outcome.stdout == "" and outcome.stderr.contains("no group")
    return
  }

  expected = asked.titles.map(title => @modeled(rows, title, places, asked))
  expect @read_report(outcome.stdout) == expected
  expect outcome.exit_code == if expected.all(title => title.conflicts.is_empty()) { 0 } else { 1 }
}

test "the report says of each right just what the model does" with scenarios {
  check_random_contracts(each(0..150), (7, 3, 2))
}

// It takes five names of a kind for the report to write "all listed except".
test "the report matches the model when languages and media have exceptions" with scenarios {
  check_random_contracts(each(0..40), (3, 6, 5))
}

// A set of names takes another word of memory for each 64 of them.
test "the report matches the model with more than 64 names of a kind" with scenarios {
  check_random_contracts(each(0..6), each((250, 2, 1), (2, 130, 1), (2, 1, 70)))
}

// Returns each window's line, after those of the title and the two headings that it's under. A
// heading mustn't be empty, and a title has to say so if it has no window.
fn headed_windows(report: Str) -> List<Text> {
  var windows = List<Text>()
  for section in report.split_text("== ").list()[1..] {
    parts = section.split_text("\n\n").list()
    headed =
      parts.filter(part => part.starts_with("  Countries: ") or part.starts_with("  Groups: "))
    expect headed.is_empty() == section.contains("No owned rights to show.")
    for part in headed {
      scopes = part.trim().split_text("\n    Languages: ").list()
      expect scopes.size > 1
      for scope in scopes[1..] {
        lines = scope.lines()
        expect lines.size > 1
        for line in lines[1..] { windows.push("{parts[0]} {scopes[0]} {lines[0]} {line}") }
      }
    }
  }

  windows
}

// The model judges days, so this checks that they're in the same windows, headings and order.
fn check_only_windows_go(asked: Question, view: Str, min_days: Size) {
  whole = run_command(". --by {view}{asked.options}")
  trimmed = run_command(". --by {view}{asked.options} --min-days {min_days}")
  if min_days == 1 { expect trimmed == whole }
  expect trimmed.exit_code == whole.exit_code and trimmed.stderr == whole.stderr
  if whole.exit_code == 2 { return }
  shown = headed_windows(trimmed.stdout)
  expect shown == headed_windows(whole.stdout).filter(window => shown.has(window))
}

fn check_random_min_days(seed: Size) {
  scenarios.run(main.main, autostart: false, () => {
    var rng = random.new(u64(seed))
    world = random_world(edit rng, (7, 3, 2))
    rows = world.write_random_files(edit rng)
    for asked in [Question {}, world.random_question(edit rng)] {
      min_days = [1, 2, 3, 4, 5, 100_000][rng.below(6)]
      options = "{asked.options} --min-days {min_days}"
      for view in ["country", "group"] {
        world.check_answer(rows, Question { ..asked, options, min_days }, view)
        check_only_windows_go(asked, view, min_days)
      }
    }
  })
}

test "--min-days leaves out just the days that no license could have" with scenarios {
  check_random_min_days(each(0..75))
}

// Every contract treats the days from 2028-03-03 on alike, so no later start is worth trying. These
// are enough for the longest deal that starts on that day.
const calendar: List<Text> =
  dates + ["2028-03-03", "2028-03-04", "2028-03-05", "2028-03-06", "2028-03-07"]

// A deal's first and last days are positions in the calendar. Without a last, it's perpetual.
type Deal {
  kind: Text,
  buyer: Text?,
  territories: Text,
  languages: Text,
  media: Text,
  first: Size,
  last: Size?,
}

fn Deal.end(self) -> Text {
  if @last is some(last) { calendar[last] } else { "perpetual" }
}

fn Deal.period(self) -> Text { "{calendar[@first]} to {@end()}" }

fn Deal.options(self) -> Text {
  var options = "--sell {@kind} --from {calendar[@first]}"
  if @last is not none { options += " --to {@end()}" }
  if @buyer is some(buyer) { options += " --buyer '{buyer}'" }
  if @territories != "all" { options += " --territories '{@territories}'" }
  if @languages != "all" { options += " --languages '{@languages}'" }
  if @media != "all" { options += " --media '{@media}'" }
  options
}

// Half are a single name, or few deals could be sold.
fn Lexicon.random_wish(self, edit rng: random.Rng) -> Text {
  if rng.below(2) == 0 { @random_name(edit rng) } else { @random_list(edit rng) }
}

fn World.random_deal(self, edit rng: random.Rng) -> Deal {
  first = rng.below(dates.size)
  last = first + rng.below(dates.size - first)
  Deal {
    kind: pick(edit rng, ["exclusive", "nonexclusive"]),
    buyer: if rng.below(3) == 0 { none } else { pick(edit rng, ["Ann", " BO ", "Cy"]) },
    territories: @countries.random_wish(edit rng),
    languages: @languages.random_wish(edit rng),
    media: @media.random_wish(edit rng),
    first,
    last: if rng.below(4) == 0 { none } else { last },
  }
}

// The days after 2028-03-03 are judged by that one.
fn World.rights_of(self, deal: Deal) -> List<Text> {
  first = calendar[min(deal.first, dates.size)]
  last: Text = if deal.last is some(at) { calendar[min(at, dates.size)] } else { "perpetual" }
  places = @countries.expand(deal.territories)
  @rights(places, deal.languages, deal.media, "{first} to {last}").keys()
}

fn Row.is_to(self, buyer: Text?) -> Bool {
  @is_grant() and buyer is some(name) and name.trim().lower_ascii() == @buyer.lower_ascii()
}

// A line of an answer, and the rights that it's about.
type Entry { summary: Text, rights: Set<Text> }

fn entry_of(summary: Str, rights: [Text]) -> List<Entry> {
  if rights.is_empty() { [] } else { [Entry { summary, rights: Set.of(rights) }] }
}

fn shared_with(rows: [Row], rights: [Text], prefix: Str = "") -> List<Entry> {
  rows.flat_map(row => entry_of(prefix + row.citation(), rights.filter(one => row.rights.has(one))))
}

fn World.in_the_way(self, rows: [Row], deal: Deal) -> List<Entry> {
  rights = @rights_of(deal)
  is_exclusive = deal.kind == "exclusive"
  grants = rows.filter(row => {
    row.is_grant() and not row.is_to(deal.buyer) and (is_exclusive or row.kind is :exclusive)
  })

  not_ours_alone = rights.filter(right => {
    is_exclusive and is_owned(rows, right) and not is_under(rows, :owned_exclusively, right)
  })

  shared_with(rows.filter(row => row.kind is :holdback) + grants, rights)
    + entry_of("not owned", rights.filter(right => not is_owned(rows, right)))
    + entry_of("not owned exclusively", not_ours_alone)
}

fn World.can_sell(self, rows: [Row], deal: Deal) -> Bool { @in_the_way(rows, deal).is_empty() }

// Tries every run of the deal's days, the longest and then the earliest first.
fn World.shorter(self, rows: [Row], deal: Deal) -> Deal? {
  var runs = List<Deal>()
  if deal.last is none {
    for first in deal.first..=dates.size { runs.push(Deal { ..deal, first }) }
  }

  end = deal.last else dates.size
  for extra_days in reverse 0..=end - deal.first {
    for first in deal.first..=end - extra_days {
      runs.push(Deal { ..deal, first, last: first + extra_days })
    }
  }

  runs.first_where(run => @can_sell(rows, run))
}

fn World.later(self, rows: [Row], deal: Deal) -> Deal? {
  for first in deal.first + 1..=dates.size {
    moved = Deal { ..deal, first, last: deal.last.map(last => last + first - deal.first) }
    if @can_sell(rows, moved) { return moved }
  }

  none
}

// What the answer to a deal says of one title. `Only in` names each country by itself.
type Answer {
  findings: Findings,
  verdict: Text,
  entries: List<Entry> = [],
  offers: List<Text> = [],
}

fn World.modeled_answer(self, all_rows: [Row], title: Str, deal: Deal) -> Answer {
  rows = all_rows.filter(row => row.title == title)
  findings = @modeled(rows, title, [], Question {})
  sold = shared_with(rows.filter(row => row.is_to(deal.buyer)), @rights_of(deal), "Already sold: ")
  if @can_sell(rows, deal) { return Answer { findings, verdict: "YES", entries: sold } }

  var offers = List<Text>()
  countries = @countries.expand(deal.territories)
    .filter(country => @can_sell(rows, Deal { ..deal, territories: country }))
  if not countries.is_empty() { offers.push("Only in: {countries.join("; ")}") }
  if @shorter(rows, deal) is some(run) { offers.push("Shorter: {run.period()}") }
  if @later(rows, deal) is some(moved) { offers.push("Later: {moved.period()}") }
  Answer { findings, verdict: "NO", entries: @in_the_way(rows, deal) + sold, offers }
}

fn World.read_answer(self, section: Str) -> Answer {
  verdict = if section.contains("\n  YES\n") { "YES" } else { "NO" }
  (before, some(body)) = section.cut_text("\n  {verdict}\n") else panic("a title has a verdict")
  var answer = Answer { findings: @read_section(before), verdict }
  for line in body.trim().lines().map(each => each.trim()) {
    if line.strip_prefix("Only in: ") is some(list) {
      answer.offers.push("Only in: {@countries.expand(list).join("; ")}")
    } else if line.starts_with("Shorter: ") or line.starts_with("Later: ") {
      answer.offers.push(line)
    } else if line.strip_prefix("in ") is some(extent) {
      lists = extent.split_text(" | ").list()
      for right in @rights(@countries.expand(lists[0]), lists[1], lists[2], lists[3]) {
        is_new = answer.entries[answer.entries.size - 1].rights.add(right)
        expect is_new
      }
    } else if answer.entries.last()?.summary != line {
      expect answer.offers.is_empty()
      answer.entries.push(Entry { summary: line, rights: Set() })
    }
  }

  answer
}

fn World.check_deal(self, rows: [Row], deal: Deal) {
  outcome = run_command(". {deal.options()}")
  (report, some(tally)) = outcome.stdout.cut_text("\nCan be sold: ") else panic("there's a tally")
  sections = report.split_text("== ").list()[1..]
  expected = titles.map(title => @modeled_answer(rows, title, deal))
  expect sections.map(section => @read_answer(section)) == expected

  sellable = expected.filter(one => one.verdict == "YES").map(one => "  {one.findings.title}\n")
  expect tally == "{sellable.size} of {titles.size}\n" + sellable.join("")
  expect outcome.exit_code
    == if expected.all(one => one.findings.conflicts.is_empty()) { 0 } else { 1 }
}

// Asks for each counteroffer in the words that were printed.
fn check_counteroffers(title: Str, deal: Deal) {
  for line in run_command(". --title {title} {deal.options()}").stdout.lines() {
    offer = match line.trim().cut_text(": ") {
      ("Only in", some(list)) => Deal { ..deal, territories: list }
      ("Shorter" | "Later", some(period)) => {
        (start, some(end)) = period.cut_text(" to ") else panic("a period has two ends")
        first = calendar.find(start) else panic("the calendar has every start")
        expect end == "perpetual" or calendar.has(end)
        Deal { ..deal, first, last: calendar.find(end) }
      }
      else => continue
    }

    expect run_command(". --title {title} {offer.options()}").stdout.contains("\n  YES\n")
  }
}

// Returns the rights under each line that ends with these words.
fn rights_under(output: Str, words: Str) -> List<Text> {
  output.split_text("{words}\n").list()[1..].map(rest => "{rest.cut('\n').0.trim()}")
}

// Adds the deal to the grants for one run, and compares its conflicts with the answer.
fn check_signing(title: Str, deal: Deal) {
  answer = run_command(". --title {title} {deal.options()}").stdout
  grants = read_file("grants.csv") else panic("the grants were written")
  buyer = deal.buyer else "Newcomer"
  scope = "{deal.territories},{deal.languages},{deal.media},{calendar[deal.first]},{deal.end()}"
  write_file("grants.csv", "{grants}New,{buyer},{deal.kind},{title},{scope}\n")
  report = run_command(". --title {title}").stdout
  write_file("grants.csv", grants)

  flags =
    report.split_text("\n\n").filter(part => part.contains("CONFLICT") and part.contains("New ("))
  expect answer.contains("\n  YES\n") == flags.is_empty()
  for lack in ["owned", "owned exclusively"] {
    expect rights_under(answer, "not {lack}") == rights_under(flags.join("\n"), "isn't {lack}")
  }
}

fn check_random_deals(seed: Size, sizes: (Size, Size, Size), count: Size) {
  scenarios.run(main.main, autostart: false, () => {
    var rng = random.new(u64(seed))
    world = random_world(edit rng, sizes)
    rows = world.write_random_files(edit rng)
    for _ in 0..count {
      deal = world.random_deal(edit rng)
      world.check_deal(rows, deal)
      title = pick(edit rng, titles)
      check_counteroffers(title, deal)
      check_signing(title, deal)
    }
  })
}

test "a deal's answer is the model's, and holds when it's signed or countered" with scenarios {
  check_random_deals(each(0..100), (7, 3, 2), 5)
}

test "the answer to a deal matches the model with more than 64 names of a kind" with scenarios {
  check_random_deals(each(0..3), each((130, 1, 1), (2, 70, 1), (2, 1, 70)), 2)
}
