import ./rights
import ./samples { clause }

// Describes days 0 to 99.
fn shown(clauses: [Clause], stacks: [Stack]) -> List<Text> {
  windows(clauses, stacks, Period { first: 0, last: 99 }).map(window => {
    names = window.standing.blockers.map(contract => " {contract.name}").join("")
    "{window.period.first}-{window.period.last} {window.standing.status.name}{names}"
  })
}

test "a holdback of one day takes that day and no other" {
  expect shown([clause(:owned_exclusively, "O", 10, 30), clause(:holdback, "H", 20, 20)], [[0, 1]])
    == ["0-9 unowned", "10-19 available", "20-20 blocked H", "21-30 available", "31-99 unowned"]
}

test "owned periods join if they touch, and not across a day's gap" {
  owned = [
    clause(:owned_exclusively, "C", 21, 99),
    clause(:owned_exclusively, "A", 0, 9),
    clause(:owned_exclusively, "B", 10, 19),
  ]
  expect shown(owned, [[0, 1, 2]]) == ["0-19 available", "20-20 unowned", "21-99 available"]
}

test "a nonexclusive grant leaves room for others, and an exclusive one doesn't" {
  clauses = [
    clause(:owned_exclusively, "O", 0, 99),
    clause(:nonexclusive, "N", 0, 50),
    clause(:exclusive, "X", 50, 200),
  ]
  expect shown(clauses, [[0, 1, 2]])
    == ["0-49 nonexclusive_only N", "50-50 blocked N X", "51-99 blocked X"]
}

test "a contract with several rows is named once" {
  clauses = [
    clause(:owned_exclusively, "O", 0, 99),
    clause(:exclusive, "X", 0, 60),
    clause(:exclusive, "X", 40, 99),
  ]
  expect shown(clauses, [[0, 1, 2]]) == ["0-99 blocked X"]
}

test "a grant doesn't make a right owned" {
  expect shown([clause(:nonexclusive, "N", 0, 99)], [[0]]) == ["0-99 unowned N"]
}

test "a group is on offer only while each of its countries is" {
  clauses = [
    clause(:owned_exclusively, "A", 0, 99),
    clause(:owned_exclusively, "B", 0, 89),
    clause(:exclusive, "X", 10, 29),
    clause(:holdback, "H", 20, 29),
    clause(:nonexclusive, "N", 30, 89),
  ]
  expect shown(clauses, [[0, 2], [1, 3, 4]]) == [
    "0-9 available",
    "10-19 in_part_only X",
    "20-29 blocked H X",
    "30-89 nonexclusive_only N",
    "90-99 in_part_only",
  ]
}

test "a right may run from the first date to the last" {
  forever = clause(:owned_exclusively, "O", rights.first_day, rights.last_day)
  all_time = forever.extent.period
  expect windows([forever], [[0]], all_time).map(window => window.period) == [all_time]
}

test "a right is owned exclusively on just the days that an exclusive row covers" {
  owned = [
    clause(:owned_nonexclusively, "A", 0, 89),
    clause(:owned_exclusively, "B", 10, 19),
    clause(:owned_exclusively, "C", 21, 99),
  ]
  expect shown(owned, [each([0, 1, 2], [2, 1, 0])])
    == ["0-9 nonexclusive_only", "10-19 available", "20-20 nonexclusive_only", "21-99 available"]
}
