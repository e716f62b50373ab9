// The canyon floor in front of the wall, and the rubble that heaps up on it.
import ./spot { Spot }

// One column of the floor: how high its ground is, and how many units of rubble lie on that.
pub data Pile { ground: Size, units: Size = 0 }

// The lowest level that's free, which is where someone on this pile stands.
pub fn Pile.top(self) -> Int { @ground + @units }

// The slope rule: rubble never lies more than one level above the column beside it.
spec fn rests_beside(pile: Pile, neighbor: Pile) -> Bool {
  pile.units == 0 or pile.top() <= neighbor.top() + 1
}

// Which way a unit rolls from column x of a floor with these tops: -1 for left, 1 for right, and 0
// if it stays. It takes the lower neighbor, the left one in a tie, and never leaves the floor.
spec fn roll(tops: [Int], x: Int) -> Int {
  left = tops.get(x - 1) else tops[x]
  right = tops.get(x + 1) else tops[x]
  if left >= tops[x] and right >= tops[x] { 0 } else if left <= right { -1 } else { 1 }
}

// Whether a unit that's dropped on a column rolls all the way to `rest`, and stays there.
pub spec fn comes_to_rest(tops: [Int], column: Int, rest: Spot) -> Bool {
  0 <= column < tops.size
    and 0 <= rest.x < tops.size
    and (every x in rest.x + 1..=column { roll(tops, x) == -1 })
    and (every x in column..rest.x { roll(tops, x) == 1 })
    and roll(tops, rest.x) == 0
    and rest.y == tops[rest.x]
}

// The rule leaves no choice.
pub proof fn has_one_resting_place(tops: [Int], column: Int, one: Spot, other: Spot) {
  require comes_to_rest(tops, column, one) and comes_to_rest(tops, column, other)
  claim one == other
}

pub type Rubble { pub readonly piles: List<Pile> }
  claim every x in 1..@piles.size {
    rests_beside(@piles[x], @piles[x - 1]) and rests_beside(@piles[x - 1], @piles[x])
  }

// A bare floor, with the given height of ground in each column.
pub fn Rubble.new(ground: [Size]) -> Rubble {
  claim result.piles.size == ground.size and result.units() == 0
  claim every x, height in ground { result.piles[x] == Pile { ground: height, units: 0 } }

  Rubble { piles: ground.map(height => Pile { ground: height }) }
}

pub spec fn Rubble.units(self) -> Int { @piles.sum(pile => pile.units) }

pub spec fn Rubble.tops(self) -> [Int] { @piles.map(pile => pile.top()) }

pub fn Rubble.covers(self, spot: Spot) -> Bool {
  claim result
    == (0 <= spot.x < @piles.size and 0 <= spot.y - @piles[spot.x].ground < @piles[spot.x].units)

  pile = @piles.get(spot.x) else return false
  pile.ground <= spot.y < pile.top()
}

// Drops one unit on a column. It rolls downhill for as long as it can, and this returns where it
// comes to rest.
pub fn Rubble.pour(edit self, column: Int) -> Spot {
  require 0 <= column < @piles.size
  claim terminates
  claim comes_to_rest(old @tops(), column, result)

  // Nothing rolls uphill, or over a ridge.
  claim every x in min(column, result.x)..=max(column, result.x) {
    result.y <= old @piles[x].top() <= old @piles[column].top()
  }

  claim @units() == old @units() + 1
  claim @piles.size == old @piles.size
  claim every x, pile in old @piles {
    @piles[x].ground == pile.ground
      and @piles[x].units == pile.units + (if x == result.x { 1 } else { 0 })
  }

  var x = column
  while @downhill_from(x) is some(lower) {
    decreases @piles[x].top()

    x = lower
  }

  rest = Spot { x, y: @piles[x].top() }
  @piles[x].units += 1
  rest
}

// The lower of a column's two neighbors, if that's below it. A tie goes to the left.
fn Rubble.downhill_from(self, x: Int) -> Int? {
  var lowest = x
  if x > 0 and @piles[x - 1].top() < @piles[lowest].top() { lowest = x - 1 }
  if x + 1 < @piles.size and @piles[x + 1].top() < @piles[lowest].top() { lowest = x + 1 }
  if lowest == x { none } else { lowest }
}

// A heap is a run of columns that all hold rubble. This gives the first column of the heap that
// `column` is in, and the one after its last. They're equal if there's no rubble there.
pub fn Rubble.heap_at(self, column: Int) -> (Int, Int) {
  claim (result.0 <= column < result.1) == @has_rubble(column)
  claim every x in result.0..result.1 { @has_rubble(x) }
  claim result == (0, 0) or not (@has_rubble(result.0 - 1) or @has_rubble(result.1))
  claim every x: Int { (result.0 <= x < result.1) == @is_in_heap(column, x) }

  if not @has_rubble(column) { return (0, 0) }
  var first = column, end = column + 1
  while @has_rubble(first - 1) { first -= 1 }
  while @has_rubble(end) { end += 1 }
  (first, end)
}

fn Rubble.has_rubble(self, x: Int) -> Bool { 0 <= x < @piles.size and @piles[x].units > 0 }

pub spec fn Rubble.starts_heap(self, column: Int) -> Bool {
  0 <= column < @piles.size
    and @piles[column].units > 0
    and (column == 0 or @piles[column - 1].units == 0)
}

// The first column of each heap.
pub fn Rubble.heaps(self) -> List<Int> {
  claim every column: Int { result.has(column) == @starts_heap(column) }

  List.filled_by(@piles.size, x => x).filter(x => @has_rubble(x) and not @has_rubble(x - 1))
}

// Whether two columns hold rubble, and so does every one between them.
pub spec fn Rubble.is_in_heap(self, column: Int, x: Int) -> Bool {
  every between in min(column, x)..=max(column, x) {
    0 <= between < @piles.size and @piles[between].units > 0
  }
}

pub fn Rubble.heap_spots(self, column: Int) -> List<Spot> {
  claim every spot: Spot {
    result.has(spot) == (@covers(spot) and @is_in_heap(column, spot.x))
  }

  (first, end) = @heap_at(column)
  var spots = List<Spot>()
  for x in first..end {
    for y in @piles[x].ground..@piles[x].top() {
      invariant every spot: Spot {
        spots.has(spot) == (@covers(spot) and first <= spot.x and (spot.x, spot.y) < (x, y))
      }

      spots.push(Spot { x, y })
    }
  }

  spots
}

// The heap that `column` is in has gone, and the rest of the floor is as it was.
pub spec fn is_clearing(before: Rubble, column: Int, after: Rubble) -> Bool {
  after.piles.size == before.piles.size and every x, pile in before.piles {
    after.piles[x] == if before.is_in_heap(column, x) { Pile { ground: pile.ground } } else { pile }
  }
}

// Takes away the whole heap that `column` is in, and returns how many units it had.
pub fn Rubble.clear(edit self, column: Int) -> Int {
  claim @units() + result == old @units()
  claim is_clearing(old self, column, self)
  claim (result > 0) == (old self).is_in_heap(column, column)

  // The slope rule doesn't hold of half a heap, so this works on a copy.
  (first, end) = @heap_at(column)
  var piles = @piles, cleared = 0
  for x in first..end {
    cleared += piles[x].units
    piles[x].units = 0
  }

  @piles = piles
  cleared
}
