// Groups the names that have the same answer.

import ./rights { Id }

// Territories, languages or media for which the answer is the same.
pub data Part<T> { ids: List<Id>, answer: T } where ids.size > 0

// The parts have all of these ids, and no others.
pub spec fn share_out<T>(parts: [Part<T>], ids: [Id]) -> Bool {
  (every id in ids {
    any part in parts { part.ids.has(id) }
  })
    and every part in parts {
      every id in part.ids { ids.has(id) }
    }
}

// Whatever answer an id has in `parts`, it has in `others` too.
pub spec fn is_within<T: Equal>(parts: [Part<T>], others: [Part<T>]) -> Bool {
  every part in parts {
    every id in part.ids {
      any other in others { other.ids.has(id) and other.answer == part.answer }
    }
  }
}

// Calls `answer` once for all the ids that have the same question. The parts are in the order of
// their first ids, and within a part, the ids with the same question are together.
pub fn answer_each<Q: Equal, T: Equal + Owned>(
  ids: [Id],
  question: fn(Id) -> Q,
  answer: fn(Q) -> T,
) -> List<Part<T>> {
  alike = merged(ids.map(id => Part { ids: [id], answer: question(id) }))
  merged(alike.map(part => Part { ids: part.ids, answer: answer(part.answer) }))
}

// Joins the parts that have the same answer.
pub fn merged<T: Equal>(take parts: List<Part<T>>) -> List<Part<T>> {
  claim is_within(old parts, result) and is_within(result, old parts)

  var joined = List<Part<T>>()
  for part in take parts {
    if joined.find_where(earlier => earlier.answer == part.answer) is some(at) {
      joined[at].ids.extend(part.ids)
    } else {
      joined.push(part)
    }
  }

  joined
}
