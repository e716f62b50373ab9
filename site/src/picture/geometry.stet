// The picture is measured in blocks, with y going up, just as the rules are.
import ../rules/spot { Spot }

pub data Point { x: F64, y: F64 }

pub fn at(x: F64, y: F64) -> Point { Point { x, y } }

pub fn center_of(spot: Spot) -> Point { at(F64(spot.x) + 0.5, F64(spot.y) + 0.5) }

pub fn foot_of(spot: Spot) -> Point { at(F64(spot.x) + 0.5, F64(spot.y)) }

pub fn Point.toward(self, other: Point, share: F64) -> Point {
  at(@x + (other.x - @x) * share, @y + (other.y - @y) * share)
}

// The point that's so many steps along a line, or its end if the line is shorter.
pub fn along(line: [Point], steps: F64) -> Point {
  whole = steps.floor().to_int_clamped(0, line.size - 1)
  line[whole].toward(line[min(whole + 1, line.size - 1)], steps - F64(whole))
}

// A number from -1 to 1 that looks random, but is always the same for a spot and a salt.
pub fn noise(spot: Spot, salt: Int) -> F64 {
  wave = (F64(spot.x) * 12.9898 + F64(spot.y) * 78.233 + F64(salt) * 37.719).sin() * 43758.5453
  (wave - wave.floor()) * 2.0 - 1.0
}

// The grid's corners are nudged, so that rock looks broken rather than tiled.
fn rough_corner(corner: Spot) -> Point {
  at(F64(corner.x) + 0.13 * noise(corner, 1), F64(corner.y) + 0.06 * noise(corner, 2))
}

// The crooked line between two corners, which is the same from either end.
fn rough_edge(from: Spot, to: Spot) -> List<Point> {
  both = from.moved(to.x, to.y)
  middle = at(F64(both.x) / 2.0 + 0.09 * noise(both, 3), F64(both.y) / 2.0 + 0.04 * noise(both, 4))
  [rough_corner(from), middle, rough_corner(to)]
}

// One side of a block, and the spot that's across it.
pub data Side { line: List<Point>, across: Spot, is_top: Bool = false }

fn sides_of(spot: Spot) -> List<Side> {
  (right, far, up) = (spot.moved(1, 0), spot.moved(1, 1), spot.moved(0, 1))
  [
    Side { line: rough_edge(spot, right), across: spot.moved(0, -1) },
    Side { line: rough_edge(right, far), across: right },
    Side { line: rough_edge(far, up), across: up, is_top: true },
    Side { line: rough_edge(up, spot), across: spot.moved(-1, 0) },
  ]
}

pub fn rough_block(spot: Spot) -> List<Point> { sides_of(spot).flat_map(side => side.line) }

// The sides that are on the outside of a group of blocks.
pub fn border_of(spots: [Spot]) -> List<Side> {
  inside = Set.of(spots)
  spots.flat_map(spot => sides_of(spot)).filter(side => not inside.has(side.across))
}

expect border_of([Spot { x: 0, y: 0 }, Spot { x: 1, y: 0 }]).size == 6
