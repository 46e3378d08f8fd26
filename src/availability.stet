// Works out a title's windows for every territory, language and medium.
//
// There can be 100,000 such combinations, but the contracts treat most of them alike. So each step
// groups its names by the clauses that cover them, and does the work once for each group.

part availability_proof

import ./parts { Part, answer_each, merged, share_out }
import ./rights { Clause, Contract, Day, Id, Kind, Period, Right }
import ./timeline { Stack, Standing, Window }

// Something that's sold as a whole: one country, or a group of them.
pub data Territory { name: Text = "", countries: List<Id> } where countries.size > 0

pub data Query {
  territories: List<Territory>,
  languages: List<Id>,
  media: List<Id>,
  period: Period,
}

pub type ByMedium = List<Part<List<Window>>>
pub type ByLanguage = List<Part<ByMedium>>

// Its ids are positions in the query's territories.
pub type ByTerritory = List<Part<ByLanguage>>

// What the report may say of a territory, in one language and medium on one day.
pub spec fn is_true(
  standing: Standing,
  clauses: [Clause],
  countries: [Id],
  language: Id,
  medium: Id,
  day: Day,
) -> Bool {
  opaque
  all_exclusive = every country in countries {
    rights.is_sellable_exclusively(clauses, Right { country, language, medium, day })
  }

  all_sellable = every country in countries {
    rights.is_sellable(clauses, Right { country, language, medium, day })
  }

  any_sellable = any country in countries {
    rights.is_sellable(clauses, Right { country, language, medium, day })
  }

  any_owned = any country in countries {
    rights.is_owned(clauses, Right { country, language, medium, day })
  }

  all_owned = every country in countries {
    rights.is_owned(clauses, Right { country, language, medium, day })
  }

  any_lacking = any country in countries {
    rights.lacks_exclusivity(clauses, Right { country, language, medium, day })
  }

  has_right_status = match standing.status {
    :available => all_exclusive
    :nonexclusive_only => all_sellable and not all_exclusive
    :in_part_only => any_sellable and not all_sellable
    :blocked => any_owned and not any_sellable
    :unowned => not any_owned
  }

  has_right_ownership =
    standing.is_wholly_owned == all_owned and standing.lacks_exclusivity == any_lacking
  has_right_status and has_right_ownership and every contract: Frozen<Contract> {
    standing.blockers.has(contract) == any country in countries {
      rights.is_in_the_way(clauses, contract, Right { country, language, medium, day })
    }
  }
}

// Each day of the period is in one window, which tells the truth about it.
pub spec fn are_true(
  windows: [Window],
  clauses: [Clause],
  countries: [Id],
  language: Id,
  medium: Id,
  period: Period,
) -> Bool {
  opaque
  timeline.divides(windows, period.first, period.last) and every window in windows {
    every day: Day {
      if window.period.first <= day <= window.period.last {
        is_true(window.standing, clauses, countries, language, medium, day)
      }
    }
  }
}

// Every language and medium that was asked for has its true windows.
pub spec fn is_true_of(
  answer: [Part<ByMedium>],
  clauses: [Clause],
  countries: [Id],
  query: Query,
) -> Bool {
  opaque
  share_out(answer, query.languages) and every languages in answer {
    share_out(languages.answer, query.media) and every media in languages.answer {
      every language in languages.ids {
        every medium in media.ids {
          are_true(media.answer, clauses, countries, language, medium, query.period)
        }
      }
    }
  }
}

pub fn by_territory(clauses: [Clause], query: Query) -> ByTerritory {
  claim every at in 0..query.territories.size {
    any part in result { part.ids.has(at) }
  }

  claim every part in result {
    every at in part.ids {
      at < query.territories.size
        and is_true_of(part.answer, clauses, query.territories[at].countries, query)
    }
  }

  alike = alike_territories(clauses, query.territories)
  answers =
    alike.map(part => Part { ids: part.ids, answer: by_language(clauses, part.answer, query) })
  prove every index, part in answers {
    every at in part.ids {
      at < query.territories.size
        and is_true_of(part.answer, clauses, query.territories[at].countries, query)
    }
  } by {
    answer_is_true(
      part.answer,
      clauses,
      alike[index].answer,
      query.territories[at].countries,
      query,
    )
  }

  merged(answers)
}

// Whoever sells what's offered breaks no promise: all that they can meet in any of its countries is
// a nonexclusive grant, and then they've been told not to sell exclusively. Nor do they promise an
// exclusivity that we don't have.
pub proof fn offer_breaks_no_contract(
  standing: Standing,
  clauses: [Clause],
  countries: [Id],
  sold: Right,
) {
  require is_true(standing, clauses, countries, sold.language, sold.medium, sold.day)
  require standing.status is :available | :nonexclusive_only
  require countries.has(sold.country)
  claim any clause in clauses {
    clause.contract.kind.is_owned() and rights.covers(clause, sold)
  }

  claim if standing.status is :available {
    any clause in clauses {
      clause.contract.kind is :owned_exclusively and rights.covers(clause, sold)
    }
  }

  claim every clause in clauses {
    if rights.covers(clause, sold) and not clause.contract.kind.is_owned() {
      clause.contract.kind is :nonexclusive and standing.status is :nonexclusive_only
    }
  }
}

fn by_language(clauses: [Clause], stacks: [Stack], query: Query) -> ByLanguage {
  claim answers_languages(result, clauses, stacks, query)

  answer_each(
    query.languages,
    id => in_language(clauses, stacks, id),
    narrowed => by_medium(clauses, narrowed, query),
  )
}

fn by_medium(clauses: [Clause], stacks: [Stack], query: Query) -> ByMedium {
  claim answers_media(result, clauses, stacks, query)

  answer_each(
    query.media,
    id => in_medium(clauses, stacks, id),
    narrowed => timeline.windows(clauses, narrowed, query.period),
  )
}

fn alike_territories(clauses: [Clause], territories: [Territory]) -> List<Part<List<Stack>>> {
  claim every at in 0..territories.size {
    any part in result { part.ids.has(at) }
  }

  claim every part in result {
    every at in part.ids {
      at < territories.size and are_stacks_of(part.answer, clauses, territories[at].countries)
    }
  }

  var singles = List<Part<List<Stack>>>()
  for at, territory in territories {
    invariant singles.size == at
    invariant every done, part in singles {
      part.ids == [done] and are_stacks_of(part.answer, clauses, territories[done].countries)
    }

    singles.push(Part { ids: [at], answer: stacks_of(clauses, territory) })
  }

  merged(singles)
}

fn stacks_of(clauses: [Clause], territory: Territory) -> List<Stack> {
  claim are_stacks_of(result, clauses, territory.countries)

  var stacks = List<Stack>()
  for country in territory.countries { stacks.push_unique(stack_of(clauses, country)) }
  stacks
}

fn stack_of(clauses: [Clause], country: Id) -> Stack {
  claim is_stack_of(result, clauses, country)

  var stack: Stack = []
  for at, clause in clauses {
    if clause.extent.countries.has(country) { stack.push(at) }
  }

  stack
}

fn in_language(clauses: [Clause], stacks: [Stack], language: Id) -> List<Stack> {
  claim result == language_stacks(clauses, stacks, language)

  stacks.map(stack => stack.filter(at => clauses[at].extent.languages.has(language)))
}

fn in_medium(clauses: [Clause], stacks: [Stack], medium: Id) -> List<Stack> {
  claim result == medium_stacks(clauses, stacks, medium)

  stacks.map(stack => stack.filter(at => clauses[at].extent.media.has(medium)))
}
