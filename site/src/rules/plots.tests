test "every plot's link leads back to it" {
  for plot in Grade.all.flat_map(grade => grade.plots()) { expect from_slug(plot.slug()) == plot }
  expect Plot { grade: :hard, number: 212 }.slug() == "hard-212"
}

test "a link has to name a grade and one of its numbers" {
  expect from_slug(each("", "-", "hard", "hard-", "212", "hard-0", "hard-1000", "dire-5")) is none
  expect from_slug(each("hard--5", "hard-2-1", "hard-99999999999999999999999")) is none
}

test "a typed number is a whole one from 1 to 999" {
  for (typed, number) in [("1", 1), ("999", 999), (" 42 ", 42), ("007", 7)] {
    expect Grade.medium.plot_numbered(typed)?.name() == "Medium {number}"
  }

  expect Grade.medium.plot_numbered(each("", " ", "0", "1000", "2.5", "-3", "1e2", "1 2", "z"))
    is none
}

test "the next site has the next number, and 1 follows 999" {
  expect Plot { grade: :easy, number: 998 }.next().name() == "Easy 999"
  expect Plot { grade: :easy, number: 999 }.next().name() == "Easy 1"
}

test "a grade opens at its lowest site that isn't won, or at 1 if all are" {
  var records = Map.of(Grade.hard.plots(), plot => (plot.name(), 20))
  expect Grade.hard.first_unwon(records).name() == "Hard 1"
  _ = records.swap_remove("Hard 999")
  expect Grade.hard.first_unwon(records).name() == "Hard 999"
  _ = records.swap_remove("Hard 40")
  expect Grade.hard.first_unwon(records).name() == "Hard 40"
  expect Grade.easy.first_unwon(records).name() == "Easy 1"
}
