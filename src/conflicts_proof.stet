// Shows that each conflict breaks a promise.

part of conflicts

pub proof fn extent_has_a_right(extent: Extent) {
  claim any right: Right { rights.is_in(extent, right) }

  prove every country: Id {
    every language: Id {
      every medium: Id {
        right = Right { country, language, medium, day: extent.period.first }
        if rights.is_in(extent, right) {
          any one: Right { rights.is_in(extent, one) }
        }
      }
    }
  }
}

proof fn clash_breaks_a_promise(clauses: [Clause], clash: Clash) {
  require clash.first < clash.second < clauses.size
  require contradict(clauses[clash.first], clauses[clash.second])
  claim not can_be_honored(clauses)
}

proof fn overreach_breaks_a_promise(clauses: [Clause], overreach: Overreach) {
  require every right: Right {
    if rights.is_in(overreach.extent, right) {
      is_overreach(clauses, overreach.grant, overreach.lack, right)
    }
  }

  claim not can_be_honored(clauses)

  prove every country: Id {
    every language: Id {
      every medium: Id {
        right = Right { country, language, medium, day: overreach.extent.period.first }
        if rights.is_in(overreach.extent, right) { not can_be_honored(clauses) }
      }
    }
  }
}
