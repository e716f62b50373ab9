// Paints the temple front: in stone, and as the chalk outline on the waste that hides it.
import browser
import ../rules/sites { Site }
import ./drawing { Pen, fill, gradient, stroke, trace_lines, with_shadow }
import ./facade { Finish, Piece }
import ./geometry { at }

// The facade fills the rectangle that the site's waste covers.
pub fn pieces_for(site: Site) -> List<Piece> {
  spots = site.quarry().terrain.wall.waste_spots().sorted_by(spot => (spot.x, spot.y))
  (low, high) = (spots[0], spots[spots.size - 1].moved(1, 1))
  middle = F64(low.x + high.x) / 2.0
  facade.design(site.style, F64(high.x - low.x), F64(high.y - low.y)).map(piece => {
    Piece { ..piece, points: piece.points.map(point => at(middle + point.x, F64(low.y) + point.y)) }
  })
}

table color_of(finish: Finish) -> Str {
  :flat             => "#dc9f82"
  :raised or :round => "#f8d3b0"
  :sunken           => "#b6735e"
  :opening          => "#2e1416"
}

pub fn paint_stone(pen: Pen, pieces: [Piece]) {
  for piece in pieces {
    trace_lines(pen, [piece.points])
    depth = if piece.finish is :raised | :round { 0.075 } else { 0.0 }
    with_shadow(pen, depth, () => fill(pen, color_of(piece.finish)))
    if piece.finish == :round { shade_round(pen, piece) }
    stroke(pen, "rgb(110 50 36 / 0.5)", 0.018)
  }
}

fn shade_round(pen: Pen, piece: Piece) {
  across = piece.points.map(point => point.x).sorted()
  (left, right) = (at(across[0], 0.0), at(across[across.size - 1], 0.0))
  pen.fill_style = gradient(pen, left, right, ["#f0c29e", "#ffe6c8", "#e9b390", "#b4725a"])
  pen.fill()
}

// This needs an empty canvas, since each piece rubs out the lines behind it.
pub fn paint_chalk(pen: Pen, pieces: [Piece]) {
  for piece in pieces {
    trace_lines(pen, [piece.points])
    pen.global_composite_operation = :destination_out
    fill(pen, "black")
    pen.global_composite_operation = :source_over
    stroke(pen, "rgb(255 248 235 / 0.72)", 0.03)
  }
}
