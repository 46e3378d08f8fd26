// Works out what a report or the answer to a deal should say, by judging each right on each day by
// itself, and by trying every license and every counteroffer.
import ./terms { Answer, Deal, Entry, Findings, Kind, Question, Row, World, calendar, dates, days }

pub fn places_asked(world: World, asked: Question, view: Str) -> List<Text> {
  countries = world.countries.expand(asked.territories)
  if view == "country" { return countries }
  world.countries.groups.keys()
    .filter(group => world.countries.members(group).all(one => countries.has(one)))
}

fn is_under(rows: [Row], kind: Kind, right: Str) -> Bool {
  rows.any(row => row.kind == kind and row.rights.has(right))
}

fn is_owned(rows: [Row], right: Str) -> Bool {
  rows.any(row => row.is_owned() and row.rights.has(right))
}

// Returns the status and reasons for rights that are sold together, or none if none is owned.
fn verdict(rows: [Row], rights: [Text]) -> List<Text>? {
  owned = rights.filter(right => is_owned(rows, right))
  if owned.is_empty() { return none }
  free = owned.count(
    right => not is_under(rows, :holdback, right) and not is_under(rows, :exclusive, right)
  )
  is_ours_alone = owned.all(right => is_under(rows, :owned_exclusively, right))
  status = if free == 0 {
    "blocked"
  } else if free < rights.size {
    "in part only"
  } else if not is_ours_alone or rights.any(right => is_under(rows, :nonexclusive, right)) {
    "nonexclusive only"
  } else {
    "available"
  }

  in_the_way = rows.filter(row => not row.is_owned() and rights.any(right => row.rights.has(right)))
  var reasons = Set.of(in_the_way.map(row => row.label()))
  if owned.size < rights.size { reasons.add("not owned in every country") }
  var said: List<Text> = [status] + reasons.keys().sorted()
  if not is_ours_alone { said.push("not owned exclusively") }
  said
}

fn clash_of(a: Str, b: Str, right: Str) -> Text { "{min(a, b)}, {max(a, b)}: {right}" }

fn is_on_offer(verdicts: Map<Text, List<Text>>, right: Str) -> Bool {
  verdicts.get(right) is some(said) and said[0] is "available" | "nonexclusive only"
}

// Tries every license that's long enough, and has this right's day.
fn can_be_licensed(verdicts: Map<Text, List<Text>>, right: Str, min_days: Size) -> Bool {
  (scope, some(day)) = right.cut_last(' ') else panic("a right has four words")
  for first in 0..days.size {
    for last in first..days.size {
      term = days[first..last + 1]
      is_long_enough = term.size >= min_days or days[last] == "perpetual"
      can_be_sold = term.all(one => is_on_offer(verdicts, "{scope} {one}"))
      if is_long_enough and can_be_sold and term.has(day) { return true }
    }
  }

  false
}

pub fn modeled_findings(
  world: World,
  all_rows: [Row],
  title: Str,
  places: [Text],
  asked: Question,
) -> Findings {
  rows = all_rows.filter(row => row.title == title)
  var findings = Findings { title }
  for right in world.rights(places, asked.languages, asked.media, "{asked.first} to {asked.last}") {
    (place, some(rest)) = right.cut(' ') else panic("a right has four words")
    if verdict(rows, world.countries.members(place).map(country => "{country} {rest}"))
        is some(found) {
      findings.verdicts[right] = found
    }
  }

  if asked.min_days > 1 {
    all = findings.verdicts
    findings.verdicts.retain((right, _) => {
      not is_on_offer(all, right) or can_be_licensed(all, right, asked.min_days)
    })
  }

  for grant in rows.filter(row => row.is_grant()) {
    for right in grant.rights {
      if not is_owned(rows, right) {
        findings.conflicts.add("{grant.citation()} grants what isn't owned: {right}")
      } else if grant.kind is :exclusive and not is_under(rows, :owned_exclusively, right) {
        findings.conflicts.add("{grant.citation()} grants what isn't owned exclusively: {right}")
      }

      for other in rows {
        is_shut_out = other.kind is :exclusive and other.buyer != grant.buyer
        is_held_back =
          other.kind is :holdback and other.contract.lower_ascii() != grant.contract.lower_ascii()
        if other.rights.has(right) and (is_shut_out or is_held_back) {
          findings.conflicts.add(clash_of(grant.citation(), other.citation(), right))
        }
      }
    }
  }

  findings
}

// The days after 2028-03-03 are judged by that one.
fn World.rights_of(self, deal: Deal) -> List<Text> {
  first = calendar[min(deal.first, dates.size)]
  last: Text = if deal.last is some(at) { calendar[min(at, dates.size)] } else { "perpetual" }
  places = @countries.expand(deal.territories)
  @rights(places, deal.languages, deal.media, "{first} to {last}").keys()
}

fn entry_of(summary: Str, rights: [Text]) -> List<Entry> {
  if rights.is_empty() { [] } else { [Entry { summary, rights: Set.of(rights) }] }
}

fn shared_with(rows: [Row], rights: [Text], prefix: Str = "") -> List<Entry> {
  rows.flat_map(row => entry_of(prefix + row.citation(), rights.filter(one => row.rights.has(one))))
}

fn World.in_the_way(self, rows: [Row], deal: Deal) -> List<Entry> {
  rights = @rights_of(deal)
  is_exclusive = deal.kind == "exclusive"
  grants = rows.filter(row => {
    row.is_grant() and not row.is_to(deal.buyer) and (is_exclusive or row.kind is :exclusive)
  })

  not_ours_alone = rights.filter(right => {
    is_exclusive and is_owned(rows, right) and not is_under(rows, :owned_exclusively, right)
  })

  shared_with(rows.filter(row => row.kind is :holdback) + grants, rights)
    + entry_of("not owned", rights.filter(right => not is_owned(rows, right)))
    + entry_of("not owned exclusively", not_ours_alone)
}

fn World.can_sell(self, rows: [Row], deal: Deal) -> Bool { @in_the_way(rows, deal).is_empty() }

// Tries every run of the deal's days, the longest and then the earliest first.
fn World.shorter(self, rows: [Row], deal: Deal) -> Deal? {
  var runs = List<Deal>()
  if deal.last is none {
    for first in deal.first..=dates.size { runs.push(Deal { ..deal, first }) }
  }

  end = deal.last else dates.size
  for extra_days in reverse 0..=end - deal.first {
    for first in deal.first..=end - extra_days {
      runs.push(Deal { ..deal, first, last: first + extra_days })
    }
  }

  runs.first_where(run => @can_sell(rows, run))
}

fn World.later(self, rows: [Row], deal: Deal) -> Deal? {
  for first in deal.first + 1..=dates.size {
    moved = Deal { ..deal, first, last: deal.last.map(last => last + first - deal.first) }
    if @can_sell(rows, moved) { return moved }
  }

  none
}

pub fn modeled_answer(world: World, all_rows: [Row], title: Str, deal: Deal) -> Answer {
  rows = all_rows.filter(row => row.title == title)
  findings = modeled_findings(world, rows, title, [], Question {})
  sold =
    shared_with(rows.filter(row => row.is_to(deal.buyer)), world.rights_of(deal), "Already sold: ")
  if world.can_sell(rows, deal) { return Answer { findings, verdict: "YES", entries: sold } }

  var offers = List<Text>()
  countries = world.countries.expand(deal.territories)
    .filter(country => world.can_sell(rows, Deal { ..deal, territories: country }))
  if not countries.is_empty() { offers.push("Only in: {countries.join("; ")}") }
  if world.shorter(rows, deal) is some(run) { offers.push("Shorter: {run.period()}") }
  if world.later(rows, deal) is some(moved) { offers.push("Later: {moved.period()}") }
  Answer { findings, verdict: "NO", entries: world.in_the_way(rows, deal) + sold, offers }
}
