// Shows that each conflict breaks a promise.

part of conflicts

proof fn clash_breaks_a_promise(clauses: [Clause], clash: Clash) {
  require clash.first < clash.second < clauses.size
  require contradict(clauses[clash.first], clauses[clash.second])
  claim not can_be_honored(clauses)
}

proof fn overreach_breaks_a_promise(clauses: [Clause], overreach: Overreach) {
  require every right: Right {
    if rights.is_in(overreach.extent, right) {
      is_overreach(clauses, overreach.grant, overreach.lack, right)
    }
  }

  claim not can_be_honored(clauses)

  rights.has_a_right_on(overreach.extent, overreach.extent.period.first)
}
