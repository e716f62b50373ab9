// Designs each style of temple front to fit its site. The origin is the middle of its bottom edge,
// and later pieces stand in front of earlier ones.
import math { tau }
import ../rules/sites { Style }
import ./geometry { Point, at }

pub type Finish = flat | raised | round | sunken | opening

pub data Piece { finish: Finish, points: List<Point> }

type Design { pieces: List<Piece> = [] }

pub fn design(style: Style, width: F64, height: F64) -> List<Piece> {
  var front = Design {}
  front.steps(width - 0.3)
  (body, top) = (width - 1.3, height - 0.2)
  match style {
    :temple(columns) => front.temple(columns, body, top)
    :crowsteps => front.stepped_tomb(body, top)
    :obelisks => front.obelisk_tomb(body, top)
    :two_storeys(columns) => front.two_storeys(columns, body, top)
  }

  front.pieces
}

const step_height = 0.17
const floor_level = 3.0 * step_height

fn Design.temple(edit self, columns: Int, width: F64, top: F64) {
  eaves = top * 0.68
  @colonnade(columns, width, eaves)
  @urn(0.0, top * 0.87, top * 0.13)
  for side in [-1.0, 1.0] { @urn(side * (width / 2.0 - 0.2), eaves, top * 0.13) }
  @pediment(0.0, eaves, width + 0.4, top * 0.21)
}

fn Design.stepped_tomb(edit self, width: F64, top: F64) {
  (eaves, attic) = (top * 0.6, top * 0.76)
  @box(:flat, 0.0, eaves, width, attic - eaves)
  @colonnade(4, width, eaves)
  rise = (top - attic) / 5.0
  for side in [-1.0, 1.0] {
    for i in 0..5 {
      run = width * F64(5 - i) / 10.4
      @box(:raised, side * (width - run) / 2.0, attic + F64(i) * rise, run, rise)
    }
  }

  for i in -2..=2 { @disc(:round, F64(i) * width / 5.0, eaves + 0.36, 0.22) }
  @taper(:raised, 0.0, attic - 0.45, width, width + 0.6, 0.45)
}

fn Design.obelisk_tomb(edit self, width: F64, top: F64) {
  eaves = top * 0.56
  @box(:flat, 0.0, eaves, width, 0.5)
  for share in [-0.41, -0.2, 0.2, 0.41] {
    @taper(:round, share * width, eaves, 1.0, 0.5, top - eaves - 0.45)
    @taper(:raised, share * width, top - 0.45, 0.5, 0.0, 0.45)
    @box(:raised, share * width, eaves, 1.2, 0.25)
  }

  @niche(0.0, eaves, 0.7, 1.2)
  @colonnade(4, width, eaves)
}

// A round pavilion stands between the two halves of a broken pediment, as at Petra.
fn Design.two_storeys(edit self, columns: Int, width: F64, top: F64) {
  (eaves, terrace, roof) = (top * 0.43, top * 0.51, top * 0.79)
  wing = width * 0.27
  @box(:sunken, 0.0, terrace, width - 0.6, roof - terrace - 0.2)
  for side in [-1.0, 1.0] {
    (outer, inner) = (side * (width / 2.0 + 0.2), side * (width / 2.0 - wing - 0.2))
    @pavilion(:flat, side * (width - wing) / 2.0, terrace, wing, roof)
    @add(:raised, [at(outer, roof), at(inner, roof), at(inner, roof + 1.2)])
    (toe, heel) = (outer - side * 1.1, inner + side * 0.2)
    @add(:sunken, [at(toe, roof + 0.15), at(heel, roof + 0.15), at(heel, roof + 0.92)])
  }

  @pavilion(:round, 0.0, terrace, wing, roof)
  @taper(:round, 0.0, roof, wing + 0.2, wing * 0.4, top * 0.05)
  @taper(:round, 0.0, top * 0.84, wing * 0.4, 0.4, top * 0.05)
  @urn(0.0, top * 0.89, top * 0.11)
  @box(:flat, 0.0, eaves, width, terrace - eaves)
  @box(:raised, 0.0, terrace - 0.12, width + 0.2, 0.12)
  @colonnade(columns, width, eaves)
  @pediment(0.0, eaves, width * (if columns > 6 { 0.32 } else { 0.66 }), top * 0.1)
}

fn Design.steps(edit self, width: F64) {
  for i in 0..3 {
    @box(:raised, 0.0, F64(i) * step_height, width - F64(i) * 0.35, step_height)
  }
}

// The columns stand in two ranks with the door between them, and each bay has a niche.
fn Design.colonnade(edit self, columns: Int, width: F64, eaves: F64) {
  height = eaves - 0.6 - floor_level
  (inner, outer) = (min(width * 0.19, 1.5), width / 2.0 - 0.4)
  bay = (outer - inner) / F64(columns / 2 - 1)
  @box(:flat, 0.0, floor_level, width, height)
  @doorway(min(inner * 0.9, height * 0.42), height * 0.66)
  for side in [-1.0, 1.0] {
    for i in 0..columns / 2 {
      x = side * (inner + F64(i) * bay)
      if i > 0 {
        @niche(x - side * bay / 2.0, floor_level + height * 0.28, 0.46, height * 0.34)
      }

      @column(x, floor_level, 0.5, height)
    }
  }

  @entablature(0.0, eaves, width)
}

fn Design.pavilion(edit self, finish: Finish, x: F64, y: F64, width: F64, eaves: F64) {
  height = eaves - 0.6 - y
  @box(finish, x, y, width, height)
  @niche(x, y + height * 0.14, 0.7, height * 0.52)
  for side in [-1.0, 1.0] { @column(x + side * (width / 2.0 - 0.4), y, 0.42, height) }
  @entablature(x, eaves, width)
}

fn Design.column(edit self, x: F64, y: F64, width: F64, height: F64) {
  @taper(:round, x, y, width, width * 0.8, height)
  @box(:round, x, y + 0.1, width * 1.2, 0.1)
  @box(:raised, x, y, width * 1.4, 0.1)
  @taper(:round, x, y + height - 0.36, width * 0.85, width * 1.3, 0.3)
  for side in [-1.0, 1.0] {
    @disc(:raised, x + side * width * 0.58, y + height - 0.17, 0.09)
  }

  @box(:raised, x, y + height - 0.08, width * 1.5, 0.08)
}

fn Design.entablature(edit self, x: F64, eaves: F64, width: F64) {
  @box(:flat, x, eaves - 0.42, width, 0.3)
  @box(:raised, x, eaves - 0.6, width + 0.05, 0.18)
  teeth = (width / 0.42).to_int_clamped(1, 99)
  for i in 0..teeth {
    @box(:raised, x + width * ((F64(i) + 0.5) / F64(teeth) - 0.5), eaves - 0.34, 0.17, 0.2)
  }

  @taper(:raised, x, eaves - 0.15, width + 0.15, width + 0.4, 0.15)
}

fn Design.pediment(edit self, x: F64, y: F64, width: F64, height: F64) {
  @taper(:raised, x, y, width, 0.0, height)
  @taper(:sunken, x, y + height * 0.1, width * 0.7, 0.0, height * 0.7)
  @disc(:round, x, y + height * 0.38, height * 0.19)
}

fn Design.doorway(edit self, width: F64, height: F64) {
  @box(:raised, 0.0, floor_level, width + 0.32, height + 0.16)
  @box(:opening, 0.0, floor_level, width, height)
  @pediment(0.0, floor_level + height + 0.16, width + 0.6, height * 0.22)
}

fn Design.niche(edit self, x: F64, y: F64, width: F64, height: F64) {
  @box(:raised, x, y - 0.07, width + 0.16, height + 0.14)
  @box(:opening, x, y, width, height)
  @urn(x, y, min(height * 0.75, width * 1.3))
  @taper(:raised, x, y + height + 0.07, width + 0.34, 0.0, width * 0.45)
}

fn Design.urn(edit self, x: F64, y: F64, height: F64) {
  // Each pair is a radius and a level, as shares of the height.
  profile = [
    (0.2, 0.0), (0.2, 0.12), (0.07, 0.2), (0.22, 0.34), (0.29, 0.5), (0.27, 0.62), (0.11, 0.72),
    (0.18, 0.82), (0.05, 0.9), (0.0, 1.0),
  ]
  right = profile.map(((radius, level)) => at(x + radius * height, y + level * height))
  @add(:round, right + right.reversed().map(point => at(2.0 * x - point.x, point.y)))
}

fn Design.disc(edit self, finish: Finish, x: F64, y: F64, radius: F64) {
  angles = List.filled_by(20, i => tau * F64(i) / 20.0)
  @add(finish, angles.map(angle => at(x + radius * angle.cos(), y + radius * angle.sin())))
}

// Boxes and tapers are placed by the middle of their bottom edge.
fn Design.box(edit self, finish: Finish, x: F64, y: F64, width: F64, height: F64) {
  @taper(finish, x, y, width, width, height)
}

fn Design.taper(edit self, finish: Finish, x: F64, y: F64, foot: F64, head: F64, height: F64) {
  (low, high, top) = (foot / 2.0, head / 2.0, y + height)
  @add(finish, [at(x - low, y), at(x + low, y), at(x + high, top), at(x - high, top)])
}

// The first point is repeated, to close the outline.
fn Design.add(edit self, finish: Finish, points: [Point]) {
  @pieces.push(Piece { finish, points: points + [points[0]] })
}
