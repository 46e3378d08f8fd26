// avails FOLDER: reports which of a distributor's rights are still for sale, or checks a deal.

import cli
import io
import printf
import ./catalog
import ./folder
import ./names
import ./report
import ./request { Options }
import ./rights { Id }
import ./sheet

const exit_conflicts: u8 = 1
const exit_no_report: u8 = 2

// A missing file is an error, since without its contracts the report would offer too much.
fn read_sources(path: Path) -> catalog.Sources {
  files = sheet.File.all.map(file => file.path_in(path))
  [names, groups, owned, grants, holdbacks] =
    take folder.read_together(path, files) else panic("each file has a text")
  catalog.Sources { names, groups, owned, grants, holdbacks }
}

// A message may quote a file, which mustn't be able to control the terminal.
fn complain(message: Str) {
  io.print_error("avails: {printf.replace_control_chars(message)}")
}

fn run(options: Options) -> u8 {
  catalog.Catalog { known, clauses_by_title } = catalog.parse(read_sources(options.folder.path()))
  asked = request.resolve(options, known)
  var conflict_count = 0
  io.with_stdout(add => {
    var sellable = List<Id>()
    for at, title in asked.titles {
      if at > 0 { add("\n") }
      clauses = clauses_by_title[title]
      conflict_count += report.write_title(known, title, clauses, add)
      match asked.deal {
        none => report.write_rights(known, clauses, asked, add)
        some(deal) => if report.write_answer(known, clauses, deal, add) { sellable.push(title) }
      }
    }

    if asked.deal is not none { add(report.tally(known, sellable, asked.titles.size)) }
  })

  if conflict_count == 0 { return 0 }
  found = conflict_count.with_noun("contradiction", "contradictions")
  complain("the contracts have {found}, marked CONFLICT in the report")
  exit_conflicts
}

fn main() -> u8 {
  // Nothing is reported unless every file was read, and the files and options have no mistake.
  claim before io.with_stdout(_) {
    catalog.parse returned _ and request.resolve returned _ and folder.read_together never failed
  }

  // All files come from one folder.
  claim never uses files except [folder.read_together]
  claim folder.read_together.calls.size <= 1

  claim never uses Stdout except [io.with_stdout, cli.read, cli.report]

  options = cli.read<Options>("avails", reject_repeats: true) catch e { return cli.report(e) }
  run(options) catch failure {
    match failure {
      sheet.Refused(e) => for message in e.messages { complain(message) }
      names.Mistake(e) => complain(e.message)
      io.Error(e) => complain("{e.unquoted()}")
    }

    exit_no_report
  }
}
