import /site/src/rules/helpers { played }
import /site/src/rules/maps
import /site/src/rules/sites { sites }
import /site/src/rules/spot { Spot }

// The Shrine, with other seams in its rectangle.
fn shrine_with(seams: Str) -> Text {
  var lines = sites[0].map.lines().map(line => "{line}")
  for i, row in seams.lines() { lines[4 + i] = "#####{row}#####" }
  lines.join("\n")
}

fn is_won_by(map: Str, clicks: [(Int, Int)]) -> Bool {
  played(maps.read_quarry(map), clicks.map(((x, y)) => Spot { x, y })).is_won()
}

fn flaw_of(map: Str, grade: Grade) -> Flaw? {
  _ = findings_if_fit(map, grade) catch flaw { return flaw }
  none
}

const fit = """
  cccddddd
  cccaaaaa
  ccccaaaa
  cccccccc
  bccccccc
  bbcceeee
  """

test "a front that needs a heap and can be won is fit for Easy" {
  expect findings_if_fit(shrine_with(fit), :easy).par == 6
  expect is_won_by(shrine_with(fit), [(8, 7), (7, 2), (9, 5), (5, 2), (5, 2), (9, 2)])
}

test "a front isn't fit if it can be won with no cut from a heap, even over par" {
  map = shrine_with("""
    ddbbbccc
    ddbccccc
    daaaaacc
    aaaaaaac
    aaeeeeee
    aaeeeeee
    """)
  expect flaw_of(map, :easy) == :needs_no_heap
  expect is_won_by(map, [(9, 7), (8, 6), (5, 5), (5, 2), (7, 2), (5, 2), (3, 1)])
}

test "a front isn't fit if it can't be won" {
  map = shrine_with("""
    dddddddd
    eeeeeeee
    eeeeebee
    aaebbbbb
    aaaaaaaa
    acccccca
    """)
  expect flaw_of(map, :easy) == :cannot_be_won
}

test "a front isn't fit for Hard unless she can be left with no way down" {
  expect flaw_of(sites[1].map, :hard) == :never_strands
  expect findings_if_fit(sites[7].map, :hard).par == sites[7].par
}

test "luck is the chance of making par by picking jobs at random" {
  // The lower seam has to go first, and then the upper one before the heap.
  expect explore("....a..\n.@..b..\n~~~~~~~", :by_pointing).luck == 0.25
}

test "the survey passes over a fit front whose par is too often made by luck" {
  expect flaw_of(sites[0].map, :easy) is none
  expect (par_if_chosen(sites[0].map, :easy) catch :too_lucky { 0 }) == 0
}
