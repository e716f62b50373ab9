import ./plots { Grade }

test "every site's name leads back to it" {
  for number, site in sites { expect named(site.name) == :canyon(number) }
  for plot in Grade.all.flat_map(grade => grade.plots()) {
    expect named(plot.name()) == :desert(plot)
  }

  expect named(each("", "Atlantis", "Hard", "Hard 0", "Hard 1000", "Dire 5")) is none
}

test "the canyon's sites follow each other, and then lead to the first Hard site that isn't won" {
  records = Map.of(["Hard 1", "Hard 3"], name => ("{name}", 20))
  expect Place.canyon(6).next(records).site().name == "The Treasury"
  expect Place.canyon(7).next(records).site().name == "Hard 2"
  expect Place.canyon(7).next(records).next(records).site().name == "Hard 3"
}
