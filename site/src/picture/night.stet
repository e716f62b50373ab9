// When a site is finished, night falls and the lamps are lit.
import browser
import ../rules/sites { Site }
import ../rules/spot { Spot }
import ../rules/wall { Wall }
import ./carving
import ./drawing { Pen, fill, glow, trace_circle, trace_lines }
import ./frame { Frame }
import ./geometry { Point, at, noise }

pub fn paint(pen: Pen, site: Site, shown: Frame) {
  wall = shown.wall
  openings = carving.pieces_for(site).filter(piece => piece.finish == :opening)
  corners = openings.flat_map(piece => piece.points)
  count = F64(corners.size)
  middle = at(corners.sum(point => point.x) / count, corners.sum(point => point.y) / count)

  pen.save()
  pen.global_alpha = shown.night
  pen.global_composite_operation = :multiply
  shades = ["#ffe9b8", "#f7c690", "#9a7896", "#55569a", "#3a4488"]
  pen.fill_style = glow(pen, middle, F64(wall.width()) * 0.6, shades)
  pen.fill_rect(0, 0, wall.width(), wall.height())

  pen.global_composite_operation = :lighter
  trace_lines(pen, openings.map(piece => piece.points))
  fill(pen, "#d98a30")
  paint_stars(pen, wall)
  for x, pile in shown.piles {
    if x > 2 { paint_lamp(pen, at(F64(x) + 0.5, F64(pile.top()))) }
  }

  pen.restore()
}

// Only the top row is sure to be above the far hills.
fn paint_stars(pen: Pen, wall: Wall) {
  for x in 0..wall.width() {
    spot = Spot { x, y: wall.height() - 1 }
    for i in 0..3 {
      star = at(F64(x) + noise(spot, i).abs(), F64(spot.y) + noise(spot, i + 3).abs())
      trace_circle(pen, star, 0.01 + 0.025 * noise(spot, i + 6).powi(2))
      fill(pen, "#d8dcf0")
    }
  }
}

fn paint_lamp(pen: Pen, foot: Point) {
  flame = at(foot.x, foot.y + 0.12)
  trace_circle(pen, flame, 0.8)
  pen.fill_style = glow(pen, flame, 0.8, ["#ff9a3c90", "#ff7a2028", "#ff7a2000"])
  pen.fill()
  pen.fill_style = "#e8b868"
  pen.fill_rect(foot.x - 0.07, foot.y, 0.14, 0.22)
}
