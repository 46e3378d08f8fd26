test "each question is answered once, and its ids stay together" {
  var asked = List<Int>()
  found = answer_each(
    [0, 1, 2, 3, 4, 5],
    id => id % 3,
    question => {
      asked.push(question)
      question == 1
    },
  )

  expect asked == [0, 1, 2]
  expect found.map(part => part.ids) == [[0, 3, 2, 5], [1, 4]]
}
