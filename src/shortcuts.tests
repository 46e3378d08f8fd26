import random
import ./samples { extent }

fn some_ids(edit rng: random.Rng, count: Size) -> List<Id> {
  if rng.below(3) == 0 { return List<Id>.filled_by(count, id => id) }
  List<Id>.filled_by(1 + rng.below(2), _ => rng.below(count))
}

fn some_extent(edit rng: random.Rng) -> Extent {
  first = rng.below(6)
  last = first + rng.below(6)
  countries = some_ids(edit rng, 4)
  languages = some_ids(edit rng, 3)
  extent(first, last, countries, languages, some_ids(edit rng, 3))
}

test "what's left is split and ordered as it is without the shortcuts" {
  var rng = random.new(each(0..30))
  for _ in 0..100 {
    taken = List<Extent>.filled_by(rng.below(12), _ => some_extent(edit rng))
    whole = some_extent(edit rng)
    expect subtract(whole, taken) == subtraction.subtract(whole, taken)
  }
}

test "an extent in another medium or on other days still keeps two countries' lines apart" {
  whole = extent(0, 9, [0, 1], [0, 1, 2])
  elsewhere = each(extent(0, 9, [1], [1], [1]), extent(20, 29, [1], [1]))
  expect subtract(whole, [elsewhere]) == subtraction.subtract(whole, [elsewhere])
  expect subtract(whole, [elsewhere]).map(left => left.countries.list()) == [[0], [1]]
}
