import ../rules/sites { sites }
import ../rules/spot { Spot }

test "at the start, waste hides every point of the facade" {
  site = sites[each(0..8)]
  wall = site.quarry().terrain.wall
  for point in pieces_for(site).flat_map(piece => piece.points) {
    spot = Spot { x: point.x.floor().to_int_clamped(), y: point.y.floor().to_int_clamped() }
    expect wall.cell(spot) is :waste(_)
  }
}
