// Shows that each level of a subtraction's answer is right if the level below it is.

part of subtraction

spec fn runs_have(runs: [Period], day: Day) -> Bool {
  any run in runs { run.has(day) }
}

spec fn media_have(answer: [Part<List<Period>>], right: Right) -> Bool {
  any media in answer {
    media.ids.has(right.medium) and runs_have(media.answer, right.day)
  }
}

spec fn languages_have(answer: [Part<ByMedium>], right: Right) -> Bool {
  any languages in answer {
    languages.ids.has(right.language) and media_have(languages.answer, right)
  }
}

spec fn countries_have(answer: [Part<ByLanguage>], right: Right) -> Bool {
  any countries in answer {
    countries.ids.has(right.country) and languages_have(countries.answer, right)
  }
}

spec fn is_stack_of(stack: [Size], taken: [Extent], country: Id) -> Bool {
  (every at in stack { at < taken.size and taken[at].countries.has(country) })
    and every at, extent in taken {
      if extent.countries.has(country) { stack.has(at) }
    }
}

spec fn language_stack(taken: [Extent], stack: [Size], language: Id) -> [Size] {
  stack.filter(at => at < taken.size and taken[at].languages.has(language))
}

spec fn medium_stack(taken: [Extent], stack: [Size], medium: Id) -> [Size] {
  stack.filter(at => at < taken.size and taken[at].media.has(medium))
}

spec fn narrowed_to(taken: [Extent], stack: [Size], right: Right) -> [Size] {
  medium_stack(taken, language_stack(taken, stack, right.language), right.medium)
}

// The day is one of `whole`, and nothing in the stack takes it.
spec fn is_left(whole: Extent, taken: [Extent], stack: [Size], day: Day) -> Bool {
  opaque
  whole.period.has(day) and not any at in stack { at < taken.size and taken[at].period.has(day) }
}

spec fn answers_days(runs: [Period], whole: Extent, taken: [Extent], stack: [Size]) -> Bool {
  opaque
  every day: Day { runs_have(runs, day) == is_left(whole, taken, stack, day) }
}

spec fn answers_media(
  answer: [Part<List<Period>>],
  whole: Extent,
  taken: [Extent],
  stack: [Size],
) -> Bool {
  opaque
  every right: Right {
    narrowed = medium_stack(taken, stack, right.medium)
    media_have(answer, right)
      == (whole.media.has(right.medium) and is_left(whole, taken, narrowed, right.day))
  }
}

spec fn answers_languages(
  answer: [Part<ByMedium>],
  whole: Extent,
  taken: [Extent],
  stack: [Size],
) -> Bool {
  opaque
  every right: Right {
    narrowed = narrowed_to(taken, stack, right)
    languages_have(answer, right)
      == (whole.languages.has(right.language)
        and whole.media.has(right.medium)
        and is_left(whole, taken, narrowed, right.day))
  }
}

spec fn answers_countries(answer: [Part<ByLanguage>], whole: Extent, taken: [Extent]) -> Bool {
  opaque
  every right: Right {
    countries_have(answer, right) == (is_in(whole, right) and not is_in_any(taken, right))
  }
}

proof fn media_are_answered(
  answer: [Part<List<Period>>],
  whole: Extent,
  taken: [Extent],
  stack: [Size],
) {
  require share_out(answer, whole.media.list())
  require every part in answer {
    every id in part.ids {
      answers_days(part.answer, whole, taken, medium_stack(taken, stack, id))
    }
  }

  claim answers_media(answer, whole, taken, stack)
}

proof fn languages_are_answered(
  answer: [Part<ByMedium>],
  whole: Extent,
  taken: [Extent],
  stack: [Size],
) {
  require share_out(answer, whole.languages.list())
  require every part in answer {
    every id in part.ids {
      answers_media(part.answer, whole, taken, language_stack(taken, stack, id))
    }
  }

  claim answers_languages(answer, whole, taken, stack)
}

proof fn countries_are_answered(answer: [Part<ByLanguage>], whole: Extent, taken: [Extent]) {
  require share_out(answer, whole.countries.list())
  require every part in answer {
    every id in part.ids {
      any stack: List<Size> {
        is_stack_of(stack, taken, id) and answers_languages(part.answer, whole, taken, stack)
      }
    }
  }

  claim answers_countries(answer, whole, taken)

  prove every part in answer {
    every stack: List<Size> {
      every right: Right {
        if is_stack_of(stack, taken, right.country)
            and whole.countries.has(right.country)
            and answers_languages(part.answer, whole, taken, stack) {
          languages_have(part.answer, right)
            == (is_in(whole, right) and not is_in_any(taken, right))
        }
      }
    }
  } by {
    narrowing_is_exact(whole, taken, stack, right)
  }
}

proof fn narrowing_is_exact(whole: Extent, taken: [Extent], stack: [Size], right: Right) {
  require is_stack_of(stack, taken, right.country)
  claim is_left(whole, taken, narrowed_to(taken, stack, right), right.day)
    == (whole.period.has(right.day) and not is_in_any(taken, right))

  narrowed = narrowed_to(taken, stack, right)
  prove every at in narrowed {
    at < taken.size and taken[at].period.has(right.day) == is_in(taken[at], right)
  }

  // No extent that has the right was lost in the narrowing.
  prove every at, extent in taken {
    if is_in(extent, right) { narrowed.has(at) }
  }
}
