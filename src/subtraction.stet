// Works out what's left of an extent when others are taken from it.

part subtraction_proof

import bitset { BitSet }
import ./parts { Part, answer_each, share_out }
import ./rights { Day, Extent, Id, Period, Right, is_in, is_in_any, is_within }

// Between them, the extents that are left have just the rights of `whole` that aren't taken.
pub spec fn is_what_is_left(left: [Extent], whole: Extent, taken: [Extent]) -> Bool {
  every right: Right {
    is_in_any(left, right) == (is_in(whole, right) and not is_in_any(taken, right))
  }
}

// The days that are left of some countries, by medium or by language and medium.
type ByMedium = List<Part<List<Period>>>
type ByLanguage = List<Part<ByMedium>>

// Each extent of the result is printed as a line, so this also decides how those lines are split
// and ordered: by country, then by language, medium and date.
//
// Countries share their lines only if their answers are equal, down to the order of the languages
// and media in each part. That order depends on how the taken extents divide them, so countries
// with the same rights left may get separate lines.
pub fn subtract(whole: Extent, taken: [Extent]) -> List<Extent> {
  claim is_what_is_left(result, whole, taken)

  answer = by_country(whole, taken)
  var left = List<Extent>()
  for done, countries in answer {
    invariant every right: Right {
      is_in_any(left, right) == countries_have(answer[..done], right)
    }

    left.append(extents_of(BitSet.of(countries.ids), countries.answer))
  }

  left
}

fn by_country(whole: Extent, taken: [Extent]) -> List<Part<ByLanguage>> {
  claim answers_countries(result, whole, taken)

  found = answer_each(
    whole.countries.list(),
    id => in_country(taken, id),
    stack => by_language(whole, taken, stack),
  )

  proof countries_are_answered(found, whole, taken)
  found
}

fn by_language(whole: Extent, taken: [Extent], stack: [Size]) -> ByLanguage {
  claim answers_languages(result, whole, taken, stack)

  found = answer_each(
    whole.languages.list(),
    id => in_language(taken, stack, id),
    narrowed => by_medium(whole, taken, narrowed),
  )

  proof languages_are_answered(found, whole, taken, stack)
  found
}

fn by_medium(whole: Extent, taken: [Extent], stack: [Size]) -> ByMedium {
  claim answers_media(result, whole, taken, stack)

  found = answer_each(
    whole.media.list(),
    id => in_medium(taken, stack, id),
    narrowed => by_day(whole, taken, narrowed),
  )

  proof media_are_answered(found, whole, taken, stack)
  found
}

fn by_day(whole: Extent, taken: [Extent], stack: [Size]) -> List<Period> {
  claim answers_days(result, whole, taken, stack)

  days_left(whole.period, stack.map(at => taken[at].period))
}

// A stack has the positions of the taken extents that have one country. It's then narrowed to one
// language, and to one medium.
fn in_country(taken: [Extent], country: Id) -> List<Size> {
  claim is_stack_of(result, taken, country)

  var stack = List<Size>()
  for at, extent in taken {
    if extent.countries.has(country) { stack.push(at) }
  }

  stack
}

fn in_language(taken: [Extent], stack: [Size], language: Id) -> List<Size> {
  claim result == language_stack(taken, stack, language)

  stack.filter(at => taken[at].languages.has(language))
}

fn in_medium(taken: [Extent], stack: [Size], medium: Id) -> List<Size> {
  claim result == medium_stack(taken, stack, medium)

  stack.filter(at => taken[at].media.has(medium))
}

fn extents_of(countries: BitSet, answer: ByLanguage) -> List<Extent> {
  claim every right: Right {
    is_in_any(result, right) == (countries.has(right.country) and languages_have(answer, right))
  }

  var found = List<Extent>()
  for done, languages in answer {
    invariant every right: Right {
      is_in_any(found, right)
        == (countries.has(right.country) and languages_have(answer[..done], right))
    }

    for seen, media in languages.answer {
      invariant every right: Right {
        is_in_any(found, right)
          == (countries.has(right.country)
            and (languages_have(answer[..done], right)
              or (languages.ids.has(right.language)
                and media_have(languages.answer[..seen], right))))
      }

      more = media.answer.map(period => Extent {
        countries,
        languages: BitSet.of(languages.ids),
        media: BitSet.of(media.ids),
        period,
      })

      prove every right: Right {
        is_in_any(more, right)
          == (countries.has(right.country)
            and languages.ids.has(right.language)
            and media.ids.has(right.medium)
            and runs_have(media.answer, right.day))
      }

      found.append(more)
    }
  }

  found
}

pub spec fn avoids(run: Period, taken: [Period]) -> Bool {
  every days in taken { run.last < days.first or days.last < run.first }
}

// Returns the unbroken runs of the period's days that aren't taken, in order.
pub fn days_left(period: Period, take taken: List<Period>) -> List<Period> {
  claim every run in result { is_within(run, period) and avoids(run, old taken) }
  claim every other: Period {
    if is_within(other, period) and avoids(other, old taken) {
      any run in result { is_within(other, run) }
    }
  }

  claim every day: Day {
    (any run in result { run.has(day) })
      == (period.has(day) and avoids(Period { first: day, last: day }, old taken))
  }

  taken.sort_by(days => days.first)
  var runs = List<Period>(), first = period.first
  for done, days in taken {
    invariant period.has(first) and every earlier in taken[..done] { earlier.last < first }

    // The runs so far are clear, and they hold every clear run that starts before `first`.
    invariant every run in runs { is_within(run, period) and avoids(run, taken) }
    invariant every other: Period {
      if period.first <= other.first < first and avoids(other, taken) {
        any run in runs { is_within(other, run) }
      }
    }

    if days.first > period.last { break }
    if first < days.first { runs.push(Period { first, last: days.first - 1 }) }
    if days.last >= period.last { return runs }
    first = max(first, days.last + 1)
  }

  runs.push(Period { first, last: period.last })
  runs
}
