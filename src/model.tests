// Checks the printed report against a model that judges each right on each day by itself. The model
// is written from SPEC.md, and shares no code with the program.
import random
import server/scenarios { run_command }
import ./main

const countries: List<Text> = ["A", "B", "C", "D", "E", "F", "G"]
const languages: List<Text> = ["de", "en", "fr"]
const media: List<Text> = ["tv", "web"]
const groups: List<Text> = ["North", "Coast", "Union"]

const groups_csv =
  "group,members\nUnion,North; C; D; E; F\nNorth,A; B\nCoast,all except A; D; E; F\n"

const days: List<Text> = ["2028-02-27", "2028-02-28", "2028-02-29", "2028-03-01", "2028-03-02"]

fn members(name: Str) -> List<Text> {
  match name {
    "North" => ["A", "B"]
    "Coast" => ["B", "C", "G"]
    "Union" => ["A", "B", "C", "D", "E", "F"]
    "all" | "all listed" => countries
    else => [name]
  }
}

fn expand(list: Str) -> List<Text> {
  (included, rest) = list.cut_text(" except ")
  excepted = (rest else "").split_text("; ").list().flat_map(members)
  included.split_text("; ").list().flat_map(members).filter(name => not excepted.has(name))
}

fn days_of(period: Str) -> List<Text> {
  days.filter(day => period[..10] <= day[..] <= period[14..24])
}

// Each right is written like "A de tv 2028-02-27".
fn combinations(places: [Text], language_list: Str, media_list: Str, period: Str) -> Set<Text> {
  expect days.has(period[..10]) and days.has(period[14..24])
  var rights = Set<Text>()
  for place in places {
    for language in expand(language_list) {
      for medium in expand(media_list) {
        for day in days_of(period) { rights.add("{place} {language} {medium} {day}") }
      }
    }
  }

  rights
}

type Row { kind: Text, contract: Text, buyer: Text, cells: Text, rights: Set<Text> }

fn Row.label(self) -> Text {
  if @kind == "holdback" { "{@contract} (holdback)" } else { "{@contract} ({@kind} to {@buyer})" }
}

fn Row.is_grant(self) -> Bool { @kind.ends_with("exclusive") }

fn pick(edit rng: random.Rng, choices: [Str]) -> Text { choices[rng.below(choices.size)] }

fn random_row(edit rng: random.Rng) -> Row {
  kind = pick(edit rng, ["owned", "owned", "holdback", "exclusive", "nonexclusive"])
  contract = pick(edit rng, ["K1", "K2", "K3"])
  buyer = pick(edit rng, ["Ann", "Bo"])
  places = pick(edit rng, [
    "all", "all", "Union", "North; Coast", "Union except Coast", "all except B", "B", "C; D", "G",
  ])
  language_list = pick(edit rng, ["de; en; fr", "de; en; fr", "de; fr", "en", "fr"])
  media_list = pick(edit rng, ["tv; web", "tv; web", "tv", "web"])
  first = rng.below(days.size)
  last = first + rng.below(days.size - first)
  cells =
    "{contract},{buyer},{kind},T,{places},{language_list},{media_list},{days[first]},{days[last]}\n"
  rights = combinations(expand(places), language_list, media_list, "{days[first]} to {days[last]}")
  Row { kind, contract, buyer, cells, rights }
}

fn is_under(rows: [Row], kind: Str, right: Str) -> Bool {
  rows.any(row => row.kind == kind and row.rights.has(right))
}

// Returns the status and reasons for rights that are sold together, or none if none is owned.
fn verdict(rows: [Row], rights: [Text]) -> List<Text>? {
  owned = rights.filter(right => is_under(rows, "owned", right))
  if owned.is_empty() { return none }
  free = owned.count(
    right => not is_under(rows, "holdback", right) and not is_under(rows, "exclusive", right)
  )
  status = if free == 0 {
    "blocked"
  } else if free < rights.size {
    "in part only"
  } else if rights.any(right => is_under(rows, "nonexclusive", right)) {
    "nonexclusive only"
  } else {
    "available"
  }

  in_the_way =
    rows.filter(row => row.kind != "owned" and rights.any(right => row.rights.has(right)))
  var reasons = Set.of(in_the_way.map(row => row.label()))
  if owned.size < rights.size { reasons.add("not owned in every country") }
  [status] + reasons.keys().sorted()
}

type Findings { verdicts: Map<Text, List<Text>> = Map(), conflicts: Set<Text> = Set() }

fn clash_of(a: Str, b: Str, right: Str) -> Text { "{min(a, b)}, {max(a, b)}: {right}" }

fn modeled(rows: [Row], places: [Text]) -> Findings {
  var findings = Findings {}
  for right in combinations(
    places,
    languages.join("; "),
    media.join("; "),
    "{days[0]} to {days[4]}",
  ) {
    (place, some(rest)) = right.cut(' ') else panic("a right has four words")
    if verdict(rows, members(place).map(country => "{country} {rest}")) is some(found) {
      findings.verdicts[right] = found
    }
  }

  for grant in rows.filter(row => row.is_grant()) {
    for right in grant.rights {
      if not is_under(rows, "owned", right) { findings.conflicts.add("{grant.label()}: {right}") }
      for other in rows {
        is_shut_out = other.kind == "exclusive" and other.buyer != grant.buyer
        if other.rights.has(right) and (is_shut_out or other.kind == "holdback") {
          findings.conflicts.add(clash_of(grant.label(), other.label(), right))
        }
      }
    }
  }

  findings
}

fn read_report(report: Str) -> Findings {
  var findings = Findings {}, places = List<Text>(), scope = List<Str>(), parties = List<Text>()
  for line in report.lines().map(each => each.trim()) {
    if line.strip_prefix("Countries: ") is some(list) {
      places = expand(list)
    } else if line.strip_prefix("Groups: ") is some(list) {
      places = list.split_text("; ").map(name => "{name}")
    } else if line.strip_prefix("Languages: ") is some(lists) {
      scope = lists.split_text(" | Media: ").list()
    } else if line.strip_prefix("CONFLICT: ") is some(summary) {
      parties = summary.split_text(" overlaps ").map(party => "{party.cut_text(" at ").0}")
    } else if line.strip_prefix("in ") is some(extent) {
      lists = extent.split_text(" | ").list()
      for right in combinations(expand(lists[0]), lists[1], lists[2], lists[3]) {
        findings.conflicts.add("{parties.sorted().join(", ")}: {right}")
      }
    } else if line is not "" | "== T ==" | "No owned rights to show." {
      (status, rest) = line[26..].cut_text("  ")
      var said: List<Text> = [status]
      if rest is some(reasons) {
        said += reasons.trim().split_text("; ").map(each => "{each}").sorted()
      }

      for right in combinations(places, scope[0], scope[1], line) {
        expect not findings.verdicts.has(right)
        findings.verdicts[right] = said
      }
    }
  }

  findings
}

fn sheet_of(rows: [Row]) -> Text {
  "contract,buyer,type,title,territories,languages,media,start,end\n"
    + rows.map(row => row.cells).join("")
}

fn declared(kind: Str, names: [Text]) -> Text { names.map(name => "{kind},{name}\n").join("") }

test "the report says of each right just what the model does" with scenarios {
  var rng = random.new(u64(each(0..150)))
  rows = List.filled_by(1 + rng.below(12), _ => random_row(edit rng))
  names = "kind,name\ntitle,T\n"
    + declared("country", countries)
    + declared("language", languages)
    + declared("medium", media)
  owned = sheet_of(rows.filter(row => row.kind == "owned"))
  grants = sheet_of(rows.filter(row => row.is_grant()))
  holdbacks = sheet_of(rows.filter(row => row.kind == "holdback"))
  files: [(Str, [u8])] = [
    ("names.csv", names),
    ("groups.csv", groups_csv),
    ("owned.csv", owned),
    ("grants.csv", grants),
    ("holdbacks.csv", holdbacks),
  ]

  scenarios.run(main.main, autostart: false, files: files, () => {
    for (view, places) in [("country", countries), ("group", groups)] {
      outcome = run_command(". --by {view}")
      expected = modeled(rows, places)
      expect read_report(outcome.stdout) == expected
      expect outcome.exit_code == if expected.conflicts.is_empty() { 0 } else { 1 }
    }
  })
}
