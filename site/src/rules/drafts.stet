// Draws maps for the desert. Most drafts make a poor puzzle, so the survey tries one after another
// for each plot, and notes which to use.
//
// Links and saves rely on these maps, so no change here may alter one. Only whole numbers are used,
// and only those draws that `random` keeps the same on every device and in every release.
import random { Rng }
import ./plots { Grade, Plot }
import ./sites { Style }
import ./spot { Spot }

pub data Draft { style: Style, map: Text }

// The rectangle that the waste fills.
data Front { left: Int, bottom: Int, width: Int, height: Int }

fn Front.right(self) -> Int { @left + @width }

fn Front.top(self) -> Int { @bottom + @height }

// The marks of a map, from the bottom up.
type Sketch { rows: List<List<u8>>, front: Front, dice: Rng }

fn roll(edit dice: Rng, low: Int, high: Int) -> Int { low + dice.below(high - low + 1) }

pub fn draft(plot: Plot, attempt: Int) -> Draft {
  // All of a plot's drafts have the same design and number of seams. Otherwise the survey would
  // favor those that are the likeliest to be fit.
  seed = Int(plot.grade) * 1000 + plot.number
  var plan = random.new(seed)
  seams = roll(edit plan, plot.grade.fewest_seams, plot.grade.most_seams)
  design = plan.below(4)

  var sketch = Sketch(random.stream(seed, attempt + 1), plot.grade, has_two_storeys: design == 3)
  sketch.raise_cliff()
  sketch.lay_floor()
  sketch.split_into_seams(seams)
  Draft {
    style: style_for(design, sketch.front.width),
    map: sketch.rows.reversed().map(row => row.utf8_lossy()).join("\n"),
  }
}

fn style_for(design: Int, width: Int) -> Style {
  columns = if width < 10 { 4 } else if width < 14 { 6 } else { 8 }
  styles: List<Style> = [:temple(columns), :crowsteps, :obelisks, :two_storeys(columns)]
  styles[design]
}

// The least and the most of each measure of a front. A high one is what can leave her with no way
// down, so those are all that Hard has.
data Measures { width: (Int, Int), height: (Int, Int), bottom: (Int, Int) }

table measures_for(grade: Grade) -> Measures {
  :easy   => Measures { width: (8, 10), height: (6, 8), bottom: (1, 4) }
  :medium => Measures { width: (9, 14), height: (7, 9), bottom: (1, 4) }
  :hard   => Measures { width: (10, 14), height: (9, 11), bottom: (3, 4) }
}

// Places the front, on the smallest picture that has room for it and the camp.
fn Sketch.new(take dice: Rng, grade: Grade, has_two_storeys: Bool) -> Sketch {
  measures = measures_for(grade)
  lowest = if has_two_storeys { max(measures.height.0, 8) } else { measures.height.0 }
  width = roll(edit dice, measures.width.0, measures.width.1)
  height = roll(edit dice, lowest, measures.height.1)
  bottom = roll(edit dice, measures.bottom.0, measures.bottom.1)

  // A picture is three wide to two high.
  scale = max((width + 9).ceil_div(3), (bottom + height + 3).ceil_div(2))
  left = roll(edit dice, 5, 3 * scale - width - 4)
  Sketch {
    rows: List.filled_by(2 * scale, _ => List.filled(3 * scale, u8('.'))),
    front: Front { left, bottom, width, height },
    dice,
  }
}

fn Sketch.columns(self) -> Int { @rows[0].size }

fn Sketch.roll(edit self, low: Int, high: Int) -> Int { roll(edit @dice, low, high) }

// Marks the columns from `left` up to `right`, on the levels from `bottom` up to `top`.
fn Sketch.fill(edit self, mark: u8, left: Int, right: Int, bottom: Int, top: Int) {
  for y in bottom..top {
    for x in left..right { @rows[y][x] = mark }
  }
}

// The rock is level with the top of the front, where the mason starts, and rises on either side.
fn Sketch.raise_cliff(edit self) {
  (columns, top) = (@columns(), @front.top())
  @fill('#', 0, columns, 0, top)
  var left = @front.left - @roll(2, 3), right = @front.right() + @roll(0, 2)
  @rows[top][@front.left - 1] = '@'

  // The top row is left to the sky.
  has_roof = @roll(0, 3) == 0
  for y in top..min(top + 3, @rows.size - 1) {
    if has_roof and y == top + 1 {
      @fill('#', max(0, left - @roll(1, 3)), min(columns, right + @roll(1, 4)), y, y + 1)
      break
    }

    @fill('#', 0, left, y, y + 1)
    @fill('#', right, columns, y, y + 1)
    if not has_roof {
      left = max(0, left - @roll(1, 3))
      right = min(columns, right + @roll(1, 3))
    }
  }

  // A niche beside the front gives her somewhere to stand.
  if @roll(0, 2) == 0 {
    x = if @roll(0, 1) == 0 { @front.left - 2 } else { @front.right() }
    y = @roll(@front.bottom + 2, top - 3)
    @fill('.', x, x + 2, y, y + 1)
  }
}

// The floor may rise to a bank at either end, or to a terrace under the front. It never hides the
// carving, and it's level under the camel.
fn Sketch.lay_floor(edit self) {
  (columns, bottom) = (@columns(), @front.bottom)
  @fill('~', 0, columns, 0, 1)
  if @roll(0, 4) == 0 {
    @fill('~', @front.left - @roll(1, 2), columns, 0, @roll(1, bottom))
    return
  }

  var left = @roll(3, 5), right = columns - @roll(3, 6)
  for y in 1..@roll(1, min(3, bottom + 1)) {
    @fill('~', 0, left, y, y + 1)
    left = max(3, left - 1)
  }

  for y in 1..@roll(1, min(4, bottom + 1)) {
    @fill('~', max(right, @front.right()), columns, y, y + 1)
    right = min(columns - 2, max(right, @front.right()) + @roll(1, 2))
  }
}

// A seam grows out from its heart. `stretch` is how many times as far it goes along its bed as
// across it, and `slant` is how that bed tilts. Both are in quarters.
data Vein { heart: Spot, stretch: Int, slant: Int }

fn Vein.distance_to(self, spot: Spot) -> Int {
  along = spot.x - @heart.x
  across = 4 * (spot.y - @heart.y) - @slant * along
  (16 * along).pow(2) / @stretch + across.pow(2) * @stretch
}

// A block that's beside a seam, and could join it.
data Bid { distance: Int, spot: Spot, vein: Int }

// The nearest bid is always taken first, so each seam is compact and all in one piece.
fn Sketch.split_into_seams(edit self, count: Int) {
  Front { left, bottom, width, height } = @front
  blocks = List.filled_by(width * height, i => Spot { x: left + i % width, y: bottom + i / width })
  slant = @roll(-1, 1)
  var veins = List<Vein>(), bids = List<Bid>()
  for vein, heart in @dice.sample(blocks, count) {
    stretch = if @roll(0, 7) == 0 { 2 } else { @roll(5, 14) }
    veins.push(Vein { heart, stretch, slant: slant + @roll(-1, 1) })
    bids.push(Bid { distance: 0, spot: heart, vein })
  }

  var free = Set.of(blocks)
  while bids.min_by(it => (it.distance, it.spot.y, it.spot.x, it.vein)) is some(best) {
    Bid { spot, vein, .. } = copy best
    @rows[spot.y][spot.x] = u8('a') + u8(vein)
    _ = free.swap_remove(spot)
    bids.retain(bid => bid.spot != spot)
    for next in spot.sides() {
      if free.has(next) {
        bids.push(Bid { distance: veins[vein].distance_to(next), spot: next, vein })
      }
    }
  }
}
