// Checks what the program prints against a model: first reports, then --min-days, and then deals.
// The model is written from SPEC.md, NOTES.md and README.md, and must share no code with the
// program.
//
// Each test draws a catalog (model/drawing) and runs the command on it. It reads the output back
// (model/reading), and compares that with what the model says (model/judging). All three use the
// types in model/terms.
import random
import server/scenarios { read_file, run_command, write_file }
import ./main
import ./model/drawing { pick, random_deal, random_question, random_world, write_random_files }
import ./model/judging { modeled_answer, modeled_findings, places_asked }
import ./model/reading { headed_windows, read_answer, read_report, rights_under }
import ./model/terms { Deal, Question, Row, World, calendar, titles }

// `sizes` has the number of countries, languages and media.
fn check_random_contracts(seed: Size, sizes: (Size, Size, Size)) {
  scenarios.run(main.main, autostart: false, () => {
    var rng = random.new(u64(seed))
    world = random_world(edit rng, sizes)
    rows = write_random_files(world, edit rng)
    for asked in [Question {}, random_question(world, edit rng)] {
      for view in ["country", "group"] { world.check_answer(rows, asked, view) }
    }
  })
}

fn World.check_answer(self, rows: [Row], asked: Question, view: Str) {
  outcome = run_command(". --by {view}{asked.options}")
  places = places_asked(self, asked, view)
  if places.is_empty() {
    expect outcome.exit_code == 2 and outcome.stdout == "" and outcome.stderr.contains("no group")
    return
  }

  expected = asked.titles.map(title => modeled_findings(self, rows, title, places, asked))
  expect read_report(self, outcome.stdout) == expected
  expect outcome.exit_code == if expected.all(title => title.conflicts.is_empty()) { 0 } else { 1 }
}

test "the report says of each right just what the model does" with scenarios {
  check_random_contracts(each(0..150), (7, 3, 2))
}

// It takes five names of a kind for the report to write "all listed except".
test "the report matches the model when languages and media have exceptions" with scenarios {
  check_random_contracts(each(0..40), (3, 6, 5))
}

// A set of names takes another word of memory for each 64 of them.
test "the report matches the model with more than 64 names of a kind" with scenarios {
  check_random_contracts(each(0..6), each((250, 2, 1), (2, 130, 1), (2, 1, 70)))
}

// The model judges days, so this checks that they're in the same windows, headings and order.
fn check_only_windows_go(asked: Question, view: Str, min_days: Size) {
  whole = run_command(". --by {view}{asked.options}")
  trimmed = run_command(". --by {view}{asked.options} --min-days {min_days}")
  if min_days == 1 { expect trimmed == whole }
  expect trimmed.exit_code == whole.exit_code and trimmed.stderr == whole.stderr
  if whole.exit_code == 2 { return }
  shown = headed_windows(trimmed.stdout)
  expect shown == headed_windows(whole.stdout).filter(window => shown.has(window))
}

fn check_random_min_days(seed: Size) {
  scenarios.run(main.main, autostart: false, () => {
    var rng = random.new(u64(seed))
    world = random_world(edit rng, (7, 3, 2))
    rows = write_random_files(world, edit rng)
    for asked in [Question {}, random_question(world, edit rng)] {
      min_days = [1, 2, 3, 4, 5, 100_000][rng.below(6)]
      options = "{asked.options} --min-days {min_days}"
      for view in ["country", "group"] {
        world.check_answer(rows, Question { ..asked, options, min_days }, view)
        check_only_windows_go(asked, view, min_days)
      }
    }
  })
}

test "--min-days leaves out just the days that no license could have" with scenarios {
  check_random_min_days(each(0..75))
}

fn World.check_deal(self, rows: [Row], deal: Deal) {
  outcome = run_command(". {deal.options()}")
  (report, some(tally)) = outcome.stdout.cut_text("\nCan be sold: ") else panic("there's a tally")
  sections = report.split_text("== ").list()[1..]
  expected = titles.map(title => modeled_answer(self, rows, title, deal))
  expect sections.map(section => read_answer(self, section)) == expected

  sellable = expected.filter(one => one.verdict == "YES").map(one => "  {one.findings.title}\n")
  expect tally == "{sellable.size} of {titles.size}\n" + sellable.join("")
  expect outcome.exit_code
    == if expected.all(one => one.findings.conflicts.is_empty()) { 0 } else { 1 }
}

// Asks for each counteroffer in the words that were printed.
fn check_counteroffers(title: Str, deal: Deal) {
  for line in run_command(". --title {title} {deal.options()}").stdout.lines() {
    offer = match line.trim().cut_text(": ") {
      ("Only in", some(list)) => Deal { ..deal, territories: list }
      ("Shorter" | "Later", some(period)) => {
        (start, some(end)) = period.cut_text(" to ") else panic("a period has two ends")
        first = calendar.find(start) else panic("the calendar has every start")
        expect end == "perpetual" or calendar.has(end)
        Deal { ..deal, first, last: calendar.find(end) }
      }
      else => continue
    }

    expect run_command(". --title {title} {offer.options()}").stdout.contains("\n  YES\n")
  }
}

// Adds the deal to the grants for one run, and compares its conflicts with the answer.
fn check_signing(title: Str, deal: Deal) {
  answer = run_command(". --title {title} {deal.options()}").stdout
  grants = read_file("grants.csv") else panic("the grants were written")
  buyer = deal.buyer else "Newcomer"
  scope = "{deal.territories},{deal.languages},{deal.media},{calendar[deal.first]},{deal.end()}"
  write_file("grants.csv", "{grants}New,{buyer},{deal.kind},{title},{scope}\n")
  report = run_command(". --title {title}").stdout
  write_file("grants.csv", grants)

  flags =
    report.split_text("\n\n").filter(part => part.contains("CONFLICT") and part.contains("New ("))
  expect answer.contains("\n  YES\n") == flags.is_empty()
  for lack in ["owned", "owned exclusively"] {
    expect rights_under(answer, "not {lack}") == rights_under(flags.join("\n"), "isn't {lack}")
  }
}

fn check_random_deals(seed: Size, sizes: (Size, Size, Size), count: Size) {
  scenarios.run(main.main, autostart: false, () => {
    var rng = random.new(u64(seed))
    world = random_world(edit rng, sizes)
    rows = write_random_files(world, edit rng)
    for _ in 0..count {
      deal = random_deal(world, edit rng)
      world.check_deal(rows, deal)
      title = pick(edit rng, titles)
      check_counteroffers(title, deal)
      check_signing(title, deal)
    }
  })
}

test "a deal's answer is the model's, and holds when it's signed or countered" with scenarios {
  check_random_deals(each(0..100), (7, 3, 2), 5)
}

test "the answer to a deal matches the model with more than 64 names of a kind" with scenarios {
  check_random_deals(each(0..3), each((130, 1, 1), (2, 70, 1), (2, 1, 70)), 2)
}
