// The command line, and what it asks of the catalog.

import bitset { BitSet }
import cli
import time
import ./availability { Query, Territory }
import ./names { Mistake, Names }
import ./rights { Id, Period }
import ./vocabulary { Vocabulary }

// Reports which rights are still for sale, and which contracts block the rest.
pub data Options {
  folder: cli.File,       // holds names.csv, groups.csv, owned.csv, grants.csv and holdbacks.csv
  titles: List<Text>,     // show only this title
  territories: Text?,     // show only these, as in "Europe; Canada except France"
  languages: Text?,       // show only these languages
  media: Text?,           // show only these media
  from: time.Date?,       // the first day to show
  to: time.Date?,         // the last day to show
  view: View = :country,  // show each country, or each group as a whole
}

pub Options is cli.Cli {
  folder as "FOLDER",
  titles as "--title TITLE",
  territories as "--territories LIST",
  languages as "--languages LIST",
  media as "--media LIST",
  from as "--from DATE",
  to as "--to DATE",
  view as "--by"
}

pub type View = country | group

pub data Request { titles: List<Id>, view: View, query: Query }

pub fn resolve(options: Options, known: Vocabulary) -> Request {
  titles = if options.titles.is_empty() {
    known.titles.everything()
  } else {
    BitSet.of(options.titles.map(title => known.titles.id(title)))
  }

  countries = chosen(known.countries, options.territories)
  query = Query {
    territories: match options.view {
      :country => each_country(known.countries, countries)
      :group => groups_within(known.countries, countries)
    },
    languages: chosen(known.languages, options.languages).list(),
    media: chosen(known.media, options.media).list(),
    period: period_between(options.from, options.to),
  }

  Request { titles: titles.list(), view: options.view, query }
}

fn chosen(known: Names, list: Text?) -> BitSet {
  if list is some(text) { known.select(text) } else { known.everything() }
}

fn each_country(known: Names, countries: BitSet) -> List<Territory> {
  countries.list().map(id => Territory { name: known.singles[id], countries: [id] })
}

// A group is never cut down to the chosen countries, since its name would then promise too much.
fn groups_within(known: Names, countries: BitSet) -> List<Territory> {
  groups = known.groups.filter(group => countries.has_all(group.members))
  if groups.is_empty() {
    fail Mistake { message: "no group in groups.csv lies wholly within the territories to show" }
  }

  groups.map(group => Territory { name: group.name, countries: group.members.list() })
}

fn period_between(from: time.Date?, to: time.Date?) -> Period {
  first = from?.day_number() else rights.first_day
  last = to?.day_number() else rights.last_day
  if last < first { fail Mistake { message: "--to is before --from" } }
  Period { first, last }
}
