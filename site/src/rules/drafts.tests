import ./helpers { expect_well_drawn }
import ./maps
import ./plots { Plot }

test "any draft is well drawn, and has its grade's number of seams" (plot: Plot, attempt: u16) {
  map = draft(plot, attempt).map
  expect_well_drawn(map)
  seams = maps.read_terrain(map).wall.seams().size
  match plot.grade {
    :easy => expect 5 <= seams <= 7
    :medium => expect 8 <= seams <= 10
    :hard => expect 11 <= seams <= 14
  }
}

test "a plot's drafts differ from each other, but not from one time to the next" {
  plot = Plot { grade: :hard, number: 212 }
  expect Set.of(List.filled_by(20, attempt => draft(plot, attempt).map)).size == 20
  expect draft(plot, 3) == draft(plot, 3)
}
