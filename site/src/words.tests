import ./rules/helpers { played }
import ./rules/maps
import ./rules/spot { Spot }

test "a last cut that strands her is warned of, and then explained" {
  start = maps.read_quarry("...@\n..a#\n..##\n..##\n..##\n~~~~")
  seam = Spot { x: 2, y: 4 }
  expect status(start, aim.aim(start, seam), none)
    == "Cut this seam: 1 block will fall. She’d be stuck there."
  expect status(played(start, [seam]), :nothing, none)
    == "The carving is clear, but she has no way down. Undo, and leave her one."
}
