import random
import ./aim { aim }
import ./quarry { Quarry }
import ./solver { Search, Verdict }
import ./spot { Spot }

pub fn solve(quarry: Quarry) -> Verdict {
  var search = Search(quarry)
  loop {
    if search.advance() is some(verdict) { return verdict }
  }
}

pub fn played(start: Quarry, spots: [Spot]) -> Quarry {
  var quarry = start
  for spot in spots {
    :ready(order) = aim(quarry, spot) else panic("she can't work there")
    _ = quarry.carry_out(order)
  }

  quarry
}

// A small map that's nothing like a site: its ground is uneven, rock and waste may float, and a
// seam may lie in several pieces. Only the first `letters` seams are used.
pub fn odd_map(seed: u32, letters: Int) -> Text {
  var dice = random.new(seed)
  (width, height) = (2 + dice.below(7), 3 + dice.below(5))
  floors = List.filled_by(width, _ => dice.below(3))
  var rows = List<List<u8>>()
  for y in 0..height {
    rows.push(List.filled_by(width, x => {
      if y < floors[x] { return '~' }
      match dice.below(5) {
        0 => '#'
        1 | 2 => '.'
        else => u8('a') + u8(dice.below(letters))
      }
    }))
  }

  // She starts on the floor, or on a ledge.
  (x, y) = (dice.below(width), dice.below(height))
  if y > floors[x] { rows[y - 1][x] = '#' }
  rows[max(y, floors[x])][x] = '@'
  rows.reversed().map(row => row.utf8_lossy()).join("\n")
}
