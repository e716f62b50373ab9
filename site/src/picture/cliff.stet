// Paints the sky, and the sandstone of the cliff.
import browser
import ../rules/rubble { Pile }
import ../rules/spot { Spot }
import ../rules/wall { Wall }
import ./geometry { Point, at, border_of, center_of, noise }
import ./drawing {
  Pen, fill, gradient, stroke, trace_blocks, trace_border, trace_lines, with_shadow,
}

const strata: List<Text> = [
  "#f3c396", "#8f3f33", "#e79d6b", "#a04a4c", "#f6d3ae", "#b4552f", "#7c3a41",
]

const seam_tints: List<Text> = [
  "#ffd9a055", "#a8402e2e", "#ffb07a38", "#fff0d266", "#d9694433", "#ffc9b04d",
]

// The shape that lies below a wandering line across the whole picture.
fn below_ridge(wall: Wall, level: F64, roughness: F64, phase: F64) -> List<Point> {
  ridge = List.filled_by(wall.width() * 3 + 1, i => {
    x = F64(i) / 3.0
    wave = (x * 0.31 + phase).sin() + 0.4 * (x * 0.83 + phase * 2.3).sin()
    at(x, level + roughness * (wave + 0.12 * (x * 2.9 + phase * 5.0).sin()))
  })

  ridge + [at(F64(wall.width()), 0.0), at(0.0, 0.0)]
}

pub fn paint_sky(pen: Pen, wall: Wall) {
  top = F64(wall.height())
  pen.fill_style =
    gradient(pen, at(0.0, top), at(0.0, top - 4.0), ["#6fb0c9", "#c4dcd5", "#fbe3b8"])
  pen.fill_rect(0, 0, wall.width(), top)
  for i, color in ["#d9b7a8", "#cf9f90", "#bf877a", "#ab7166"] {
    trace_lines(pen, [
      below_ridge(wall, top - 1.9 - 0.75 * F64(i).pow(1.8), 0.5, 1.9 * F64(i) + top),
    ])
    fill(pen, color)
  }
}

// Fills blocks with banded sandstone. The bands run on unbroken from one group to the next.
fn paint_sandstone(pen: Pen, wall: Wall, spots: [Spot], color: Str, depth: F64) {
  trace_blocks(pen, spots)
  with_shadow(pen, depth, () => fill(pen, color))
  paint_strata(pen, wall, spots, 0.17)
}

pub fn paint_strata(pen: Pen, wall: Wall, spots: [Spot], strength: F64) {
  pen.save()
  trace_blocks(pen, spots)
  pen.clip()
  pen.global_alpha = strength
  for band in 0..wall.height() * 4 {
    seed = Spot { x: band, y: wall.height() }
    line = below_ridge(wall, F64(band) / 4.0 + 0.2 * noise(seed, 1), 0.5, F64(band) * 0.045)
    trace_lines(pen, [line[..line.size - 2]])
    stroke(pen, strata[band % strata.size], 0.03 + 0.5 * noise(seed, 2).powi(4))
  }

  pen.restore()
}

fn paint_pockmarks(pen: Pen, spots: [Spot]) {
  marks = spots.map(spot => {
    (x, y) = (center_of(spot).x + 0.3 * noise(spot, 5), center_of(spot).y + 0.35 * noise(spot, 6))
    List.filled_by(2, i => at(x + F64(i) * 0.12 * noise(spot, 7), y))
  })

  trace_lines(pen, marks)
  stroke(pen, "rgb(70 22 16 / 0.16)", 0.045)
}

fn paint_edges(pen: Pen, spots: [Spot], sunlight: Str) {
  trace_border(pen, spots)
  stroke(pen, "rgb(66 22 16 / 0.7)", 0.05)
  trace_lines(pen, border_of(spots).filter(side => side.is_top).map(side => side.line))
  stroke(pen, sunlight, 0.08)
}

// Carries blocks on past the picture's frame, so that their rough edges leave no gap there.
fn bled(wall: Wall, spots: [Spot]) -> List<Spot> {
  left = spots.filter(spot => spot.x == 0).map(spot => spot.moved(-1, 0))
  right = spots.filter(spot => spot.x == wall.width() - 1).map(spot => spot.moved(1, 0))
  wide = left + spots + right
  wide + wide.filter(spot => spot.y == 0).map(spot => spot.moved(0, -1))
}

// The back of the recess shows wherever there's stone overhead, and the sky shows elsewhere.
fn below_skyline(wall: Wall) -> List<Spot> {
  var spots = List<Spot>()
  for x in 0..wall.width() {
    skyline = wall.rows.find_last_where(row => row[x] != :open) else continue
    for y in 0..=skyline { spots.push(Spot { x, y }) }
  }

  spots
}

pub fn paint_back_wall(pen: Pen, wall: Wall) {
  paint_sandstone(pen, wall, below_skyline(wall), "#63302a", 0.0)
}

pub fn paint_rock(pen: Pen, wall: Wall) {
  spots = bled(wall, wall.spots_of(:rock))

  // The rock shades the recess, but mustn't shade the sky.
  pen.save()
  trace_blocks(pen, below_skyline(wall))
  pen.clip()
  trace_blocks(pen, spots)
  with_shadow(pen, 0.3, () => fill(pen, "#a5543a"))
  pen.restore()

  paint_sandstone(pen, wall, spots, "#a5543a", 0.0)
  trace_blocks(pen, spots)
  top = at(0.0, F64(wall.height()))
  pen.fill_style = gradient(pen, top, at(0.0, 0.0), ["#ffb46a30", "#7a302810", "#3a142470"])
  pen.fill()
  paint_pockmarks(pen, spots)
  paint_edges(pen, spots, "#e9a878")
}

pub fn paint_floor(pen: Pen, wall: Wall, piles: [Pile]) {
  var ground = List<Spot>()
  for x, pile in piles {
    for y in 0..pile.ground { ground.push(Spot { x, y }) }
  }

  spots = bled(wall, ground)
  paint_sandstone(pen, wall, spots, "#c9945c", 0.15)
  paint_pockmarks(pen, spots)
  paint_edges(pen, spots, "#f3d19b")
}

pub fn paint_waste(pen: Pen, wall: Wall) {
  spots = wall.waste_spots()
  paint_sandstone(pen, wall, spots, "#d5875a", 0.22)
  paint_pockmarks(pen, spots)
  for seam in wall.seams() {
    trace_blocks(pen, wall.blocks(seam))
    fill(pen, seam_tints[Int(seam) % seam_tints.size])
  }
}

pub fn paint_cracks(pen: Pen, wall: Wall) {
  for seam in wall.seams() {
    trace_border(pen, wall.blocks(seam))
    stroke(pen, "#54211a", 0.075)
  }
}
