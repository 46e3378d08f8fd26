// Shows that the gaps in a report on what's owned are just the rights that aren't.

part of conflicts

spec fn any_covers(rows: [Clause], right: Right) -> Bool {
  any row in rows { rights.covers(row, right) }
}

spec fn is_beyond(owned: [Clause], grant: Clause, right: Right) -> Bool {
  opaque
  rights.covers(grant, right) and not rights.is_owned(owned, right)
}

spec fn is_gap(windows: [Window], day: Int) -> Bool {
  any window in windows {
    window.period.has(day) and not window.standing.is_wholly_owned
  }
}

spec fn shows_medium_gap(answer: [Part<List<Window>>], right: Right) -> Bool {
  any media in answer {
    media.ids.has(right.medium) and is_gap(media.answer, right.day)
  }
}

spec fn shows_gap(answer: [Part<ByMedium>], right: Right) -> Bool {
  any languages in answer {
    languages.ids.has(right.language) and shows_medium_gap(languages.answer, right)
  }
}

proof fn no_day_is_skipped(windows: [Window], first: Int, last: Int, day: Int) {
  require timeline.divides(windows, first, last)
  claim (first <= day <= last)
    == any window in windows { window.period.first <= day <= window.period.last }

  if windows.size > 0 {
    no_day_is_skipped(
      windows[..windows.size - 1],
      first,
      windows[windows.size - 1].period.first - 1,
      day,
    )
  }
}

proof fn gap_is_unowned(windows: [Window], owned: [Clause], period: Period, right: Right) {
  require availability.are_true(
    windows,
    owned,
    [right.country],
    right.language,
    right.medium,
    period,
  )
  claim is_gap(windows, right.day) == (period.has(right.day) and not rights.is_owned(owned, right))

  no_day_is_skipped(windows, period.first, period.last, right.day)
}

proof fn shown_gap_is_unowned(
  answer: [Part<ByMedium>],
  owned: [Clause],
  query: Query,
  right: Right,
) {
  require availability.is_true_of(answer, owned, [right.country], query)
  claim shows_gap(answer, right)
    == (query.languages.has(right.language)
      and query.media.has(right.medium)
      and query.period.has(right.day)
      and not rights.is_owned(owned, right))

  prove every languages in answer {
    every media in languages.answer {
      if languages.ids.has(right.language) and media.ids.has(right.medium) {
        is_gap(media.answer, right.day)
          == (query.period.has(right.day) and not rights.is_owned(owned, right))
      }
    }
  } by {
    gap_is_unowned(media.answer, owned, query.period, right)
  }
}

pub proof fn extent_has_a_right(extent: Extent) {
  claim any right: Right { rights.is_in(extent, right) }

  prove every country: Id {
    every language: Id {
      every medium: Id {
        right = Right { country, language, medium, day: extent.period.first }
        if rights.is_in(extent, right) {
          any one: Right { rights.is_in(extent, one) }
        }
      }
    }
  }
}

proof fn clash_breaks_a_promise(clauses: [Clause], clash: Clash) {
  require clash.first < clash.second < clauses.size
  require contradict(clauses[clash.first], clauses[clash.second])
  claim not can_be_honored(clauses)
}

proof fn overreach_breaks_a_promise(clauses: [Clause], overreach: Overreach) {
  require every right: Right {
    if rights.is_in(overreach.extent, right) {
      is_overreach(clauses, overreach.grant, overreach.lack, right)
    }
  }

  claim not can_be_honored(clauses)

  prove every country: Id {
    every language: Id {
      every medium: Id {
        right = Right { country, language, medium, day: overreach.extent.period.first }
        if rights.is_in(overreach.extent, right) { not can_be_honored(clauses) }
      }
    }
  }
}
