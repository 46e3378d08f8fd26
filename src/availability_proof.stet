// Shows that a timeline of narrowed stacks is true of the rights that those stacks stand for.

part of availability

spec fn is_stack_of(stack: [Size], clauses: [Clause], country: Id) -> Bool {
  (every at in stack {
    at < clauses.size and clauses[at].extent.countries.has(country)
  })
    and every at, clause in clauses {
      if clause.extent.countries.has(country) { stack.has(at) }
    }
}

spec fn are_stacks_of(stacks: [Stack], clauses: [Clause], countries: [Id]) -> Bool {
  (every country in countries {
    any stack in stacks { is_stack_of(stack, clauses, country) }
  })
    and every stack in stacks {
      any country in countries { is_stack_of(stack, clauses, country) }
    }
}

spec fn language_stack(clauses: [Clause], stack: Stack, language: Id) -> Stack {
  stack.filter(at => at < clauses.size and clauses[at].extent.languages.has(language))
}

spec fn medium_stack(clauses: [Clause], stack: Stack, medium: Id) -> Stack {
  stack.filter(at => at < clauses.size and clauses[at].extent.media.has(medium))
}

spec fn language_stacks(clauses: [Clause], stacks: [Stack], language: Id) -> [Stack] {
  stacks.map(stack => language_stack(clauses, stack, language))
}

spec fn medium_stacks(clauses: [Clause], stacks: [Stack], medium: Id) -> [Stack] {
  stacks.map(stack => medium_stack(clauses, stack, medium))
}

spec fn answers_media(
  parts: [Part<List<Window>>],
  clauses: [Clause],
  stacks: [Stack],
  query: Query,
) -> Bool {
  share_out(parts, query.media) and every part in parts {
    every medium in part.ids {
      timeline.is_timeline(
        part.answer,
        clauses,
        medium_stacks(clauses, stacks, medium),
        query.period,
      )
    }
  }
}

spec fn answers_languages(
  parts: [Part<ByMedium>],
  clauses: [Clause],
  stacks: [Stack],
  query: Query,
) -> Bool {
  share_out(parts, query.languages) and every part in parts {
    every language in part.ids {
      answers_media(part.answer, clauses, language_stacks(clauses, stacks, language), query)
    }
  }
}

// On the right's day, the stack has in force just the clauses that cover that right.
spec fn stands_for(stack: [Size], clauses: [Clause], right: Right) -> Bool {
  timeline.is_free(clauses, stack, right.day) == rights.is_sellable(clauses, right)
    and (every kind: Kind {
      timeline.binds(clauses, stack, kind, right.day) == rights.is_under(clauses, kind, right)
    })
    and every contract: Frozen<Contract> {
      timeline.is_blocker(clauses, stack, contract, right.day)
        == rights.is_in_the_way(clauses, contract, right)
    }
}

proof fn narrowing_is_exact(stack: Stack, clauses: [Clause], right: Right) {
  require is_stack_of(stack, clauses, right.country)
  claim stands_for(
    medium_stack(clauses, language_stack(clauses, stack, right.language), right.medium),
    clauses,
    right,
  )

  narrowed = medium_stack(clauses, language_stack(clauses, stack, right.language), right.medium)
  prove every at in narrowed {
    at < clauses.size
      and clauses[at].extent.period.has(right.day) == rights.covers(clauses[at], right)
  }

  prove every at, clause in clauses {
    if rights.covers(clause, right) { narrowed.has(at) }
  }
}

proof fn standing_is_true(
  standing: Standing,
  clauses: [Clause],
  stacks: [Stack],
  countries: [Id],
  language: Id,
  medium: Id,
  day: Day,
) {
  require are_stacks_of(stacks, clauses, countries)
  require timeline.is_standing(
    standing,
    clauses,
    medium_stacks(clauses, language_stacks(clauses, stacks, language), medium),
    day,
  )
  claim is_true(standing, clauses, countries, language, medium, day)

  narrowed = medium_stacks(clauses, language_stacks(clauses, stacks, language), medium)

  prove every at, stack in stacks {
    every country in countries {
      if is_stack_of(stack, clauses, country) {
        stands_for(narrowed[at], clauses, Right { country, language, medium, day })
      }
    }
  } by {
    narrowing_is_exact(stack, clauses, Right { country, language, medium, day })
  }

  prove every country in countries {
    any stack in narrowed {
      stands_for(stack, clauses, Right { country, language, medium, day })
    }
  }

  prove every stack in narrowed {
    any country in countries {
      stands_for(stack, clauses, Right { country, language, medium, day })
    }
  }
}

proof fn windows_are_true(
  windows: [Window],
  clauses: [Clause],
  stacks: [Stack],
  countries: [Id],
  language: Id,
  medium: Id,
  period: Period,
) {
  require are_stacks_of(stacks, clauses, countries)
  require timeline.is_timeline(
    windows,
    clauses,
    medium_stacks(clauses, language_stacks(clauses, stacks, language), medium),
    period,
  )
  claim are_true(windows, clauses, countries, language, medium, period)

  prove every window in windows {
    every day: Day {
      if window.period.has(day) {
        is_true(window.standing, clauses, countries, language, medium, day)
      }
    }
  } by {
    standing_is_true(window.standing, clauses, stacks, countries, language, medium, day)
  }
}

proof fn answer_is_true(
  answer: [Part<ByMedium>],
  clauses: [Clause],
  stacks: [Stack],
  countries: [Id],
  query: Query,
) {
  require are_stacks_of(stacks, clauses, countries)
  require answers_languages(answer, clauses, stacks, query)
  claim is_true_of(answer, clauses, countries, query)

  prove every languages in answer {
    every media in languages.answer {
      every language in languages.ids {
        every medium in media.ids {
          are_true(media.answer, clauses, countries, language, medium, query.period)
        }
      }
    }
  } by {
    windows_are_true(media.answer, clauses, stacks, countries, language, medium, query.period)
  }
}
