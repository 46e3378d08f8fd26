import ./rights { last_day }
import ./samples { clause, deal }

// The title is owned for good from day 0, and held back on these days.
fn offers(held: [(Day, Day)], first: Day, last: Day) -> Counteroffers {
  holdbacks = held.map(((from, to)) => clause(:holdback, "H", from, to))
  find(holdbacks + [clause(:owned_exclusively, "A", 0, last_day)], deal(:exclusive, first, last))
}

fn days(first: Day, last: Day) -> Period? { Period { first, last } }

test "a country is left out if it's blocked on any day, for any reason" {
  clauses = [
    clause(:owned_exclusively, "A", 0, 99, [0, 1, 3, 200]),
    clause(:holdback, "H", 9, 9, [0]),
    clause(:holdback, "Afterward", 10, 99, [200]),
  ]
  expect find(clauses, deal(:exclusive, 0, 9, [0, 1, 2, 200])).only_in == BitSet.of([1, 200])
  expect find(clauses, deal(:exclusive, 0, 9, [0, 2])).only_in is none
}

test "the shorter deal is the longest run, and the earliest of those that tie" {
  expect offers([(6, 6), (2, 2)], 0, 9).shorter == days(3, 5)
  expect offers([(6, 6), (2, 2)], 0, 10).shorter == days(7, 10)
  expect offers([(1, 7), (2, 3), (8, 9)], 0, 9).shorter == days(0, 0)
  expect offers([(0, 4), (5, 9)], 0, 9).shorter is none
}

test "a perpetual run is longer than one of thousands of years" {
  expect offers([(last_day - 1, last_day - 1)], 0, last_day).shorter == days(last_day, last_day)
}

test "the later deal takes the first gap that has room for all of its days" {
  expect offers([(9, 9), (20, 20)], 0, 9).later == days(10, 19)
  expect offers([(9, 9), (19, 19)], 0, 9).later == days(20, 29)
  expect offers([(9, last_day)], 0, 9).later is none
}

test "a perpetual deal stays perpetual" {
  expect offers([(9, 9), (900, 999)], 0, last_day).later == days(1000, last_day)
  expect offers([(last_day, last_day)], 0, last_day).later is none
}

test "a later deal isn't cut short to fit before the last day" {
  expect offers([(0, last_day - 10)], 0, 9).later == days(last_day - 9, last_day)
  expect offers([(0, last_day - 9)], 0, 9).later is none
}
