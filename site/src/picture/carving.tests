import ../rules/drafts
import ../rules/plots { Plot }
import ../rules/sites { sites }
import ../rules/spot { Spot }

fn expect_hidden(site: Site) {
  wall = site.quarry().terrain.wall
  for point in pieces_for(site).flat_map(piece => piece.points) {
    spot = Spot { x: point.x.floor().to_int_clamped(), y: point.y.floor().to_int_clamped() }
    expect wall.cell(spot) is :waste(_)
  }
}

test "at the start, waste hides every point of the facade" { expect_hidden(sites[each(0..8)]) }

test "every design fits the front that's drafted for it" (plot: Plot, attempt: u16) {
  draft = drafts.draft(plot, attempt)
  expect_hidden(Site { ..sites[0], style: draft.style, map: draft.map })
}
