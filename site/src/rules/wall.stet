// The face of the cliff, which stands behind the rubble.
import ./spot { Spot }

// A seam is named by its letter on the site's map.
pub type Seam = u8

// Rock stays for good. Waste is cut away a seam at a time, and leaves the carving behind it.
pub type Cell = open | rock | waste(Seam) | carving

pub fn Cell.is_solid(self) -> Bool { self is :rock | :waste(_) }

// The rows go from the bottom up.
pub data Wall { rows: List<List<Cell>> }

pub fn Wall.width(self) -> Int { @rows[0].size }

pub fn Wall.height(self) -> Int { @rows.size }

pub fn Wall.cell(self, spot: Spot) -> Cell {
  row = @rows.get(spot.y) else return :open
  row.get(spot.x) else :open
}

// How many blocks are still to be cut.
pub spec fn Wall.waste(self) -> Int { @rows.sum(row => row.count(cell => cell is :waste(_))) }

pub fn Wall.count_waste(self) -> Int {
  claim result == @waste()
  claim (result == 0) == every spot: Spot { @cell(spot) is not :waste(_) }

  prove every y, row in @rows {
    every x, cell in row { @cell(Spot { x, y }) == cell }
  }

  @rows.sum(row => row.count(cell => cell is :waste(_)))
}

// Spots on one level go from left to right, and none comes twice.
pub spec fn is_lowest_first(spots: [Spot]) -> Bool {
  every later in 0..spots.size {
    every earlier in 0..later {
      (spots[earlier].y, spots[earlier].x) < (spots[later].y, spots[later].x)
    }
  }
}

pub fn Wall.spots_of(self, wanted: Cell) -> List<Spot> {
  require wanted != :open
  claim every spot: Spot { result.has(spot) == (@cell(spot) == wanted) }
  claim is_lowest_first(result)

  var spots = List<Spot>()
  for y, row in @rows {
    for x, cell in row {
      invariant every spot: Spot {
        spots.has(spot) == (@cell(spot) == wanted and (spot.y, spot.x) < (y, x))
      }

      if cell == wanted { spots.push(Spot { x, y }) }
    }
  }

  spots
}

pub fn Wall.blocks(self, seam: Seam) -> List<Spot> {
  claim every spot: Spot { result.has(spot) == (@cell(spot) == :waste(seam)) }
  claim is_lowest_first(result)

  @spots_of(:waste(seam))
}

pub fn Wall.waste_spots(self) -> List<Spot> { @seams().flat_map(seam => @blocks(seam)) }

// The seams that are still to be cut.
pub fn Wall.seams(self) -> List<Seam> {
  claim every spot: Spot {
    if @cell(spot) is :waste(seam) { result.has(seam) }
  }

  claim every seam in result {
    any spot: Spot { @cell(spot) == :waste(seam) }
  }

  var seams = List<Seam>()
  for y, row in @rows {
    for x, cell in row {
      invariant every spot: Spot {
        if @cell(spot) is :waste(seam) and (spot.y, spot.x) < (y, x) { seams.has(seam) }
      }

      prove @cell(Spot { x, y }) == cell
      if cell is :waste(seam) and not seams.has(seam) { seams.push(seam) }
    }
  }

  seams
}

pub fn Wall.free(edit self, block: Spot) {
  require @cell(block) is :waste(_)
  claim @waste() == old @waste() - 1
  claim every spot: Spot {
    @cell(spot) == if spot == block { :carving } else { old @cell(spot) }
  }

  @rows[block.y][block.x] = :carving
}
