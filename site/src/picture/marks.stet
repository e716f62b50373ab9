// Paints what the player needs in order to plan: where the mason can go, which seams she can't cut,
// and what the job under the pointer would do.
import browser
import ../rules/aim
import ../rules/plan { Plan }
import ../rules/quarry { Order, Quarry }
import ../rules/rubble { Pile }
import ../rules/spot { Spot }
import ./drawing { Pen, fill, stroke, trace_blocks, trace_border, trace_circle, trace_lines }
import ./figures
import ./frame { Frame }
import ./geometry { Point, at, center_of, foot_of }
import ./heaps

// Seams that she can't cut now are in shade, and buried ones are hatched too.
pub fn shade_closed_seams(pen: Pen, shown: Frame) {
  for shade in shown.shades {
    blocks = shown.wall.blocks(shade.seam)
    trace_blocks(pen, blocks)
    fill(pen, "rgb(84 62 78 / 0.33)")
    if shade.is_buried { hatch(pen, blocks) }
  }
}

fn hatch(pen: Pen, blocks: [Spot]) {
  var lines = List<List<Point>>()
  for block in blocks {
    (x, y) = (F64(block.x), F64(block.y))
    for shift in [-0.5, 0.0, 0.5] { lines.push([at(x + shift, y), at(x + shift + 1.0, y + 1.0)]) }
  }

  pen.save()
  trace_blocks(pen, blocks)
  pen.clip()
  trace_lines(pen, lines)
  stroke(pen, "rgb(60 20 20 / 0.25)", 0.07)
  pen.restore()
}

pub fn paint_plan(pen: Pen, now: Quarry, planned: Plan) {
  match planned {
    :plain(:ready(order)) => paint_forecast(pen, now, order)
    :dig_out(clearing, cut) => {
      // The heap is darkened, so that the seam and its rubble stand out against it.
      highlight(pen, now.spots_for(clearing.order.job), "rgb(40 10 10 / 0.35)", "#ffe9a0")
      paint_forecast(pen, aim.outcome(now, clearing.order).0, cut)
    }
    :plain(:refused(job, _)) | :blocked(job, _) => {
      highlight(pen, now.spots_for(job), "rgb(40 10 10 / 0.2)", "#ff7a6b")
      paint_footholds(pen, now)
    }
    :plain(:nothing) => paint_footholds(pen, now)
  }
}

fn paint_forecast(pen: Pen, now: Quarry, order: Order) {
  (next, _) = aim.outcome(now, order)
  highlight(pen, now.spots_for(order.job), "rgb(255 226 130 / 0.38)", "#ffe9a0")
  if order.job is :cut(_) { paint_ghost_heaps(pen, next.terrain.rubble.piles) }
  paint_footholds(pen, next)
  figures.paint_ghost(pen, frame.at_work(order.stance, now.spots_for(order.job)))
}

fn highlight(pen: Pen, spots: [Spot], inside: Str, edge: Str) {
  trace_blocks(pen, spots)
  fill(pen, inside)
  trace_border(pen, spots)
  stroke(pen, edge, 0.09)
}

fn paint_ghost_heaps(pen: Pen, piles: [Pile]) {
  heaps.trace_mounds(pen, piles)
  fill(pen, "rgb(255 240 210 / 0.3)")
  heaps.trace_crests(pen, piles)
  pen.set_line_dash([0.14, 0.16])
  stroke(pen, "#fff6e0", 0.06)
  pen.set_line_dash(List<F64>())
}

pub fn paint_ring(pen: Pen, spot: Spot) {
  trace_circle(pen, center_of(spot), 0.36)
  stroke(pen, "#123c44", 0.2)
  stroke(pen, "white", 0.1)
}

// The cursor is a square, since the sentence uses "the ring" for a hint.
pub fn paint_cursor(pen: Pen, spot: Spot) {
  pen.begin_path()
  pen.rect(spot.x, spot.y, 1, 1)
  stroke(pen, "#123c44", 0.16)
  stroke(pen, "white", 0.08)
}

fn paint_footholds(pen: Pen, quarry: Quarry) {
  for foothold in quarry.footholds() {
    trace_circle(pen, foot_of(foothold), 0.11)
    fill(pen, "#7fe9dc")
    stroke(pen, "#123c44", 0.04)
  }
}
