// Reads a site's map, which is drawn in text:
//
//     ~  the canyon floor     a to z  the blocks of each seam
//     #  rock that stays      @       the mason
//     .  open air
import ./quarry { Quarry }
import ./rubble { Rubble }
import ./spot { Spot }
import ./terrain { Terrain }
import ./wall { Cell, Wall }

fn cell_for(mark: u8) -> Cell {
  match mark {
    '.' | '@' => :open
    '#' | '~' => :rock
    'a'..='z' => :waste(mark)
    else => panic("a map has a mark that means nothing")
  }
}

pub fn read_quarry(map: Str) -> Quarry { Quarry(read_terrain(map), find_mason(map)) }

pub fn read_terrain(map: Str) -> Terrain {
  lines = map.lines().reversed()
  ground: List<Size> = List.filled_by(lines[0].size, x => lines.count(line => line[x] == '~'))
  Terrain {
    wall: Wall { rows: lines.map(line => line.bytes.map(cell_for)) },
    rubble: Rubble(ground),
  }
}

pub fn find_mason(map: Str) -> Spot {
  for y, line in map.lines().reversed() {
    if line.find('@') is some(x) { return Spot { x, y } }
  }

  panic("a map has no mason")
}
