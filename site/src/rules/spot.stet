// Places on the cliff, which is a grid of blocks.
import json { Json }

// x counts columns from the left, and y counts levels from the bottom.
pub data Spot { x: Int, y: Int }
Spot is Json

// Whether two spots are the same, or meet at a side or a corner. This is both the length of the
// mason's stride and the length of her arm.
pub fn Spot.touches(self, other: Spot) -> Bool {
  claim result == (max(@x - other.x, other.x - @x) <= 1 and max(@y - other.y, other.y - @y) <= 1)

  @x - 1 <= other.x <= @x + 1 and @y - 1 <= other.y <= @y + 1
}

pub fn Spot.is_on_top_of(self, other: Spot) -> Bool { @x == other.x and @y == other.y + 1 }

pub fn Spot.moved(self, right: Int, up: Int) -> Spot { Spot { x: @x + right, y: @y + up } }

// Every spot that touches this one.
pub fn Spot.surroundings(self) -> List<Spot> {
  [
    @moved(-1, -1), @moved(0, -1), @moved(1, -1),
    @moved(-1, 0), self, @moved(1, 0),
    @moved(-1, 1), @moved(0, 1), @moved(1, 1),
  ]
}

// The spots that meet this one at a side.
pub fn Spot.sides(self) -> List<Spot> { [@moved(0, -1), @moved(-1, 0), @moved(1, 0), @moved(0, 1)] }
