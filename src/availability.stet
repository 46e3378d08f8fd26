// Works out a title's windows for every territory, language and medium.
//
// There can be 100,000 such combinations, but the contracts treat most of them alike. So each step
// groups its names by the clauses that cover them, and does the work once for each group.

import ./rights { Clause, Id, Period }
import ./timeline { Stack, Window }

// Something that's sold as a whole: one country, or a group of them.
pub data Territory { name: Text = "", countries: List<Id> } where countries.size > 0

pub data Query {
  territories: List<Territory>,
  languages: List<Id>,
  media: List<Id>,
  period: Period,
}

// Territories, languages or media for which the answer is the same.
pub data Part<T> { ids: List<Id>, answer: T }

pub type ByMedium = List<Part<List<Window>>>
pub type ByLanguage = List<Part<ByMedium>>

// Its ids are positions in the query's territories.
pub type ByTerritory = List<Part<ByLanguage>>

pub fn by_territory(clauses: [Clause], query: Query) -> ByTerritory {
  alike =
    positions(query.territories.size).group_by(at => stacks_of(clauses, query.territories[at]))
  var parts: ByTerritory = []
  for stacks, ids in alike {
    add_part(edit parts, ids, by_language(clauses, stacks, query))
  }

  parts
}

fn by_language(clauses: [Clause], stacks: [Stack], query: Query) -> ByLanguage {
  alike = query.languages.group_by(language => in_language(clauses, stacks, language))
  var parts: ByLanguage = []
  for narrowed, ids in alike {
    add_part(edit parts, ids, by_medium(clauses, narrowed, query))
  }

  parts
}

fn by_medium(clauses: [Clause], stacks: [Stack], query: Query) -> ByMedium {
  alike = query.media.group_by(medium => in_medium(clauses, stacks, medium))
  var parts: ByMedium = []
  for narrowed, ids in alike {
    add_part(edit parts, ids, timeline.windows(clauses, narrowed, query.period))
  }

  parts
}

// Different clauses can still give the same answer, as two rows of one contract do.
fn add_part<T: Equal>(edit parts: List<Part<T>>, ids: [Id], take answer: T) {
  if parts.find_where(part => part.answer == answer) is some(at) {
    parts[at].ids.extend(ids)
  } else {
    parts.push(Part { ids, answer })
  }
}

fn stacks_of(clauses: [Clause], territory: Territory) -> List<Stack> {
  var stacks = List<Stack>()
  for country in territory.countries { stacks.push_unique(stack_of(clauses, country)) }
  stacks
}

fn stack_of(clauses: [Clause], country: Id) -> Stack {
  var stack: Stack = []
  for at, clause in clauses {
    if clause.countries.has(country) { stack.push(at) }
  }

  stack
}

fn in_language(clauses: [Clause], stacks: [Stack], language: Id) -> List<Stack> {
  stacks.map(stack => stack.filter(at => clauses[at].languages.has(language)))
}

fn in_medium(clauses: [Clause], stacks: [Stack], medium: Id) -> List<Stack> {
  stacks.map(stack => stack.filter(at => clauses[at].media.has(medium)))
}

fn positions(count: Size) -> List<Id> { List.filled_by(count, at => at) }
