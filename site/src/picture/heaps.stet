// Paints the rubble: a stone for each unit, on a mound of grit that fills the gaps.
import browser
import math { tau }
import ../rules/rubble { Pile }
import ../rules/spot { Spot }
import ./drawing { Pen, fill, stroke, trace_circle, trace_lines, with_shadow }
import ./frame { Puff, Stone }
import ./geometry { Point, at, noise }

const stone_colors: List<Text> = ["#d9ac7c", "#c99a70", "#e2bb8e", "#cf9566", "#bf9272"]

// The top edge of one column of a heap, which slopes toward any lower neighbor.
fn crest(piles: [Pile], x: Int) -> List<Point> {
  [
    at(F64(x), shoulder(piles, x, x - 1)),
    at(F64(x) + 0.5, F64(piles[x].top())),
    at(F64(x + 1), shoulder(piles, x, x + 1)),
  ]
}

fn shoulder(piles: [Pile], x: Int, toward: Int) -> F64 {
  top = piles[x].top()
  neighbor = piles.get(toward) else return F64(top)
  if neighbor.units == 0 { F64(min(top, neighbor.top())) } else { F64(top + neighbor.top()) / 2.0 }
}

pub fn trace_crests(pen: Pen, piles: [Pile]) {
  heaped = List.filled_by(piles.size, x => x).filter(x => piles[x].units > 0)
  trace_lines(pen, heaped.map(x => crest(piles, x)))
}

pub fn trace_mounds(pen: Pen, piles: [Pile]) {
  var shapes = List<List<Point>>()
  for x, pile in piles {
    if pile.units == 0 { continue }
    shapes.push(crest(piles, x) + [at(F64(x + 1), F64(pile.ground)), at(F64(x), F64(pile.ground))])
  }

  trace_lines(pen, shapes)
}

pub fn paint(pen: Pen, piles: [Pile], stones: [Stone]) {
  trace_mounds(pen, piles)
  with_shadow(pen, 0.12, () => fill(pen, "#8d6247"))
  paint_grit(pen, piles)
  for stone in stones {
    if stone.size > 0.01 { paint_stone(pen, stone) }
  }
}

fn paint_grit(pen: Pen, piles: [Pile]) {
  var pebbles = List<List<Point>>()
  for x, pile in piles {
    for y in pile.ground..pile.top() {
      for i, side in [0.1, 0.9] {
        pebble = at(F64(x) + side, F64(y) + 0.1 + 0.08 * noise(Spot { x, y }, i))
        pebbles.push([pebble, at(pebble.x + 0.05, pebble.y + 0.05 * noise(Spot { x, y }, i + 2))])
      }
    }
  }

  trace_lines(pen, pebbles)
  stroke(pen, "#5d3827", 0.24)
  stroke(pen, "#c49868", 0.18)
}

pub fn paint_dust(pen: Pen, dust: [Puff]) {
  for puff in dust {
    trace_circle(pen, puff.center, 0.4 + 0.9 * puff.age)
    fill(pen, "rgb(250 222 180 / {(0.4 * (1.0 - puff.age)).to_fixed(2)})")
  }
}

fn paint_stone(pen: Pen, stone: Stone) {
  corners = List.filled_by(7, i => {
    angle = tau * (F64(i) + 0.3 * noise(stone.home, i)) / 7.0 + noise(stone.home, 20) + stone.turn
    radius = stone.size * (0.53 + 0.07 * noise(stone.home, i + 10) + 0.06 * noise(stone.home, 22))
    at(stone.center.x + radius * angle.cos(), stone.center.y + radius * angle.sin())
  })

  shade = (noise(stone.home, 21).abs() * 100.0).to_int_clamped() % stone_colors.size
  trace_lines(pen, [corners + [corners[0]]])
  fill(pen, stone_colors[shade])
  stroke(pen, "#5d3827", 0.04)

  // The face that catches the sun is the same shape, shrunk toward the upper left.
  sunward = at(stone.center.x - 0.2, stone.center.y + 0.3)
  trace_lines(pen, [corners.map(corner => corner.toward(sunward, 0.32))])
  fill(pen, "rgb(255 240 210 / 0.35)")
}
