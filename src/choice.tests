import ./samples { choices, label }

test "a score is from 0 to 1, and is rounded to four places" {
  expect nearest_score(0.0) == 0 and nearest_score(1.0) == 1
  expect nearest_score(0.87316) == 0.8732
  expect nearest_score(each(-0.00001, 1.00001, F64.infinity(), F64.infinity() * 0.0)) is none
}

test "choices that only touch don't overlap" {
  [first, second, both] = choices([(0, 1, "ཀ", 0.5), (1, 2, "ཁ", 0.5), (0, 2, "ག", 0.5)])[..]
    else panic("there are three")
  expect not first.overlaps(second) and not second.overlaps(first)
  expect first.overlaps(both) and both.overlaps(second)
}

test "doubt rises as the score falls, and a confirmed choice has none" {
  rising = choices([1.0, 0.5, 0.0001, 0.0].map(score => (0, 1, "ཀ", score)))
  for i in 1..rising.size { expect rising[i - 1].doubt() < rising[i].doubt() }

  expect Choice { ..rising[3], confirmed_by: label("Tenzin") }.doubt() == Doubt {}
}

test "a correction that's no longer confirmed counts as scoring 0" {
  zero = choices([(0, 1, "ཀ", 0.0)])[0]
  typed = Choice { ..zero, score: none }
  expect typed.doubt() == zero.doubt()
  expect typed.reaches(0) and not typed.reaches(0.0001)
}

test "the area around some choices reaches just as far as they do" (first: Area, rest: List<Area>) {
  areas = rest + [first]
  sample = choices([(0, 1, "ཀ", 0.5)])[0]
  around = area_around(areas.map(area => Choice { ..sample, area }))
  expect around.left == areas.map(area => area.left).min()
  expect around.top == areas.map(area => area.top).min()
  expect around.right == areas.map(area => area.right).max()
  expect around.bottom == areas.map(area => area.bottom).max()
}
