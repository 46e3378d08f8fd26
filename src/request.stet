// The command line, and what it asks of the catalog.

import bitset { BitSet }
import cli
import time
import ./availability { Query, Territory }
import ./deals { Deal, Sale }
import ./names { Group, Mistake, Names }
import ./rights { Day, Extent, Id, Period }
import ./scraps { MinDays }
import ./vocabulary { Vocabulary }

// Reports which rights are still for sale, and which contracts block the rest.
pub data Options {
  folder: cli.File,       // holds names.csv, groups.csv, owned.csv, grants.csv and holdbacks.csv
  titles: List<Text>,     // show only this title
  territories: Text?,     // show only these, as in "Europe; Canada except France"
  languages: Text?,       // show only these languages
  media: Text?,           // show only these media
  from: time.Date?,       // the first day to show
  to: time.Date?,         // the last day to show
  view: View = :country,  // show each country, or each group as a whole
  min_days: MinDays?,     // leave out what can't be part of a license of this many days
  sale: Sale?,            // say if each title can be sold in these rights, on these days
  buyer: Text?,           // with --sell, whose own grants aren't in the way
}

pub Options is cli.Cli {
  folder as "FOLDER",
  titles as "--title TITLE",
  territories as "--territories LIST",
  languages as "--languages LIST",
  media as "--media LIST",
  from as "--from DATE",
  to as "--to DATE",
  view as "--by",
  min_days as "--min-days N",
  sale as "--sell",
  buyer as "--buyer NAME"
}

pub type View = country | group

pub data Request { titles: List<Id>, view: View, query: Query, min_days: MinDays, deal: Deal? }

// An option that's left out stands for all the names of its kind.
pub spec fn is_chosen(known: Names, option: Text?, id: Id) -> Bool {
  opaque
  some(text) = option else return id < known.singles.size
  names.parse_list(text) returns list and known.is_listed(list, id)
}

pub spec fn is_title_chosen(known: Names, titles: [Text], id: Id) -> Bool {
  id < known.singles.size
    and (titles.size == 0
      or any title in titles { names.key(title) == names.key(known.singles[id]) })
}

// Each chosen country is a territory by itself, and there are no others.
pub spec fn are_countries(territories: [Territory], known: Names, option: Text?) -> Bool {
  (every territory in territories {
    territory.countries.size == 1 and is_chosen(known, option, territory.countries[0])
  })
    and every id: Id {
      if is_chosen(known, option, id) {
        any territory in territories { territory.countries[0] == id }
      }
    }
}

pub spec fn is_whole_group(territory: Territory, group: Group) -> Bool {
  territory.name == group.name
    and every id: Id { territory.countries.has(id) == group.members.has(id) }
}

pub spec fn is_group_chosen(known: Names, option: Text?, group: Group) -> Bool {
  every id: Id {
    if group.members.has(id) { is_chosen(known, option, id) }
  }
}

// Each group whose countries were all chosen is a territory, and there are no others.
pub spec fn are_groups(territories: [Territory], known: Names, option: Text?) -> Bool {
  (every territory in territories {
    any group in known.groups {
      is_group_chosen(known, option, group) and is_whole_group(territory, group)
    }
  })
    and every group in known.groups {
      if is_group_chosen(known, option, group) {
        any territory in territories { is_whole_group(territory, group) }
      }
    }
}

pub spec fn is_between(from: time.Date?, to: time.Date?, day: Day) -> Bool {
  (if from is some(first) { first.day_number() <= day })
    and if to is some(last) { day <= last.day_number() }
}

pub spec fn is_asked(asked: Request, options: Options, known: Vocabulary) -> Bool {
  query = asked.query
  has_territories = match options.view {
    :country => are_countries(query.territories, known.countries, options.territories)
    :group => are_groups(query.territories, known.countries, options.territories)
  }

  asked.view == options.view
    and asked.min_days == (options.min_days else 1)
    and has_territories
    and (every id: Id {
      asked.titles.has(id) == is_title_chosen(known.titles, options.titles, id)
    })
    and (every id: Id {
      query.languages.has(id) == is_chosen(known.languages, options.languages, id)
    })
    and (every id: Id {
      query.media.has(id) == is_chosen(known.media, options.media, id)
    })
    and every day: Day {
      (query.period.first <= day <= query.period.last) == is_between(options.from, options.to, day)
    }
}

pub spec fn is_deal_asked(asked: Deal?, options: Options, known: Vocabulary) -> Bool {
  opaque
  some(deal) = asked else return options.sale is none and options.buyer is none
  extent = deal.extent
  options.sale == deal.sale
    and options.buyer == deal.buyer
    and (if deal.buyer is some(buyer) { names.key(buyer).size > 0 })
    and options.from is not none
    and options.view is :country
    and options.min_days is none
    and (every id: Id {
      extent.countries.has(id) == is_chosen(known.countries, options.territories, id)
    })
    and (every id: Id {
      extent.languages.has(id) == is_chosen(known.languages, options.languages, id)
    })
    and (every id: Id {
      extent.media.has(id) == is_chosen(known.media, options.media, id)
    })
    and every day: Day {
      extent.period.has(day) == is_between(options.from, options.to, day)
    }
}

pub fn resolve(options: Options, known: Vocabulary) -> Request {
  claim if succeeds { is_asked(result, options, known) }
  claim if succeeds { is_deal_asked(result.deal, options, known) }

  deal = chosen_deal(options, known)
  titles = chosen_titles(known.titles, options.titles)
  countries = chosen(known.countries, options.territories)
  query = Query {
    territories: match options.view {
      :country => each_country(known.countries, countries)
      :group => groups_within(known.countries, countries)
    },
    languages: chosen(known.languages, options.languages).list(),
    media: chosen(known.media, options.media).list(),
    period: period_between(options.from, options.to),
  }

  min_days = options.min_days else 1
  Request { titles: titles.list(), view: options.view, query, min_days, deal }
}

fn chosen_deal(options: Options, known: Vocabulary) -> Deal? {
  claim if succeeds { is_deal_asked(result, options, known) }

  if options.buyer is some(buyer) {
    if options.sale is none { fail Mistake { message: "--buyer needs --sell" } }
    if names.key(buyer).is_empty() { fail Mistake { message: "--buyer is blank" } }
  }

  sale = try options.sale
  if options.min_days is not none {
    fail Mistake { message: "--sell can't be used with --min-days, since a deal has its own dates" }
  }

  if options.from is none { fail Mistake { message: "--sell needs --from" } }
  if options.view is :group {
    fail Mistake { message: "--sell can't be used with --by group" }
  }

  extent = Extent {
    countries: chosen_for_deal(known.countries, options.territories),
    languages: chosen_for_deal(known.languages, options.languages),
    media: chosen_for_deal(known.media, options.media),
    period: period_between(options.from, options.to),
  }

  Deal { sale, buyer: options.buyer, extent }
}

// Nothing would be in the way of an empty deal, even for a title that we don't own.
fn chosen_for_deal(known: Names, list: Text?) -> BitSet {
  members = chosen(known, list)
  if members.is_empty() {
    fail Mistake { message: "the deal covers nothing, since names.csv has no {known.kind.name}" }
  }

  members
}

fn chosen_titles(known: Names, titles: [Text]) -> BitSet {
  claim if succeeds {
    every id: Id { result.has(id) == is_title_chosen(known, titles, id) }
  }

  if titles.is_empty() {
    known.everything()
  } else {
    BitSet.of(titles.map(title => known.id(title)))
  }
}

fn chosen(known: Names, list: Text?) -> BitSet {
  claim if succeeds {
    every id: Id { result.has(id) == is_chosen(known, list, id) }
  }

  if list is some(text) { known.select(text) } else { known.everything() }
}

fn each_country(known: Names, countries: BitSet) -> List<Territory> {
  countries.list().map(id => Territory { name: known.singles[id], countries: [id] })
}

// A group is never cut down to the chosen countries, since its name would then promise too much.
fn groups_within(known: Names, countries: BitSet) -> List<Territory> {
  groups = known.groups.filter(group => countries.has_all(group.members))
  if groups.is_empty() {
    fail Mistake { message: "no group in groups.csv lies wholly within the territories to show" }
  }

  groups.map(group => Territory { name: group.name, countries: group.members.list() })
}

fn period_between(from: time.Date?, to: time.Date?) -> Period {
  first = from?.day_number() else rights.first_day
  last = to?.day_number() else rights.last_day
  if last < first { fail Mistake { message: "--to is before --from" } }
  Period { first, last }
}
