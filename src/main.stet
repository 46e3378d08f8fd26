// avails FOLDER: reports which of a distributor's rights are still for sale.

import cli
import io
import ./availability { Query, Territory }
import ./catalog
import ./report
import ./rights
import ./sheet

// Reports which rights are still for sale, and which contracts block the rest.
data Options {
  folder: cli.File,  // holds names.csv, groups.csv, owned.csv, grants.csv and holdbacks.csv
}

Options is cli.Cli { folder as "FOLDER" }

const exit_no_report: u8 = 2

// A missing file is an error, since without its contracts the report would offer too much.
fn read_sources(folder: Path) -> catalog.Sources {
  catalog.Sources {
    names: io.read_text("{folder}/names.csv"),
    groups: io.read_text("{folder}/groups.csv"),
    owned: io.read_text("{folder}/owned.csv"),
    grants: io.read_text("{folder}/grants.csv"),
    holdbacks: io.read_text("{folder}/holdbacks.csv"),
  }
}

fn run(options: Options) -> u8 {
  catalog.Catalog { known, clauses_by_title } = catalog.parse(read_sources(options.folder.path()))
  query = Query {
    territories: known.countries.everything()
      .list()
      .map(id => Territory { name: known.countries.singles[id], countries: [id] }),
    languages: known.languages.everything().list(),
    media: known.media.everything().list(),
    period: rights.all_time,
  }

  io.with_stdout(add => {
    for title, clauses in clauses_by_title {
      if title > 0 { add("\n") }
      add(report.of_title(known, title, clauses, query))
    }
  })

  0
}

fn main() -> u8 {
  options = cli.read<Options>("avails") catch e { return cli.report(e) }
  run(options) catch failure {
    match failure {
      sheet.Refused(e) => for message in e.messages { io.print_error("avails: {message}") }
      io.Error(e) => io.print_error("avails: {e.unquoted()}")
    }

    exit_no_report
  }
}
