import random
import ./aim { aim }
import ./maps
import ./quarry { Quarry }
import ./solver { Search, Verdict }
import ./spot { Spot }
import ./wall { Wall }

pub fn solve(quarry: Quarry, earlier: List<Quarry> = []) -> Verdict {
  var search = Search(quarry, earlier)
  loop {
    if search.advance() is some(verdict) { return verdict }
  }
}

pub fn played(start: Quarry, spots: [Spot]) -> Quarry {
  var quarry = start
  for spot in spots {
    :ready(order) = aim(quarry, spot) else panic("she can't work there")
    _ = quarry.carry_out(order)
  }

  quarry
}

// A small map that's nothing like a site: its ground is uneven, rock and waste may float, and a
// seam may lie in several pieces. Only the first `letters` seams are used.
pub fn odd_map(seed: u32, letters: Int) -> Text {
  var dice = random.new(seed)
  (width, height) = (2 + dice.below(7), 3 + dice.below(5))
  floors = List.filled_by(width, _ => dice.below(3))
  var rows = List<List<u8>>()
  for y in 0..height {
    rows.push(List.filled_by(width, x => {
      if y < floors[x] { return '~' }
      match dice.below(5) {
        0 => '#'
        1 | 2 => '.'
        else => u8('a') + u8(dice.below(letters))
      }
    }))
  }

  // She starts on the floor, or on a ledge.
  (x, y) = (dice.below(width), dice.below(height))
  if y > floors[x] { rows[y - 1][x] = '#' }
  rows[max(y, floors[x])][x] = '@'
  rows.reversed().map(row => row.utf8_lossy()).join("\n")
}

// How many blocks are joined to the first, by the sides of others like it.
pub fn joined(wall: Wall, first: Spot) -> Int {
  var found = Set<Spot>(), waiting: List<Spot> = [first]
  while waiting.pop() is some(spot) {
    if wall.cell(spot) != wall.cell(first) or found.has(spot) { continue }
    found.add(spot)
    waiting.extend([spot.moved(-1, 0), spot.moved(1, 0), spot.moved(0, -1), spot.moved(0, 1)])
  }

  found.size
}

// All that's asked of a desert map's looks, but for the size of its seams.
pub fn expect_well_drawn(map: Str) {
  wall = maps.read_quarry(map).terrain.wall
  expect wall.width() <= 27 and wall.rows.all(row => row.size * 2 == wall.height() * 3)
  expect wall.rows[wall.height() - 1].all(cell => cell == :open)

  waste = wall.waste_spots()
  (columns, levels) = (Set.of(waste.map(spot => spot.x)), Set.of(waste.map(spot => spot.y)))
  left = waste.map(spot => spot.x).min() else panic("there's no waste")
  bottom = waste.map(spot => spot.y).min() else panic("there's no waste")
  expect waste.all(spot => spot.x < left + columns.size and spot.y < bottom + levels.size)
  expect waste.size == columns.size * levels.size

  expect joined(wall, Spot { x: 0, y: 0 }) == wall.spots_of(:rock).size
  for seam in wall.seams() {
    expect joined(wall, wall.blocks(seam)[0]) == wall.blocks(seam).size
  }
}
