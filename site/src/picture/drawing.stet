// Small helpers for drawing on a canvas.
import browser
import math { tau }
import ../rules/spot { Spot }
import ./geometry { Point, border_of, rough_block }

pub type Pen = CanvasRenderingContext2D

// Wipes the canvas, and sets the pen to draw in blocks, with y going up.
pub fn begin_picture(pen: Pen, columns: Int) {
  scale = F64(pen.canvas.width) / F64(columns)
  pen.reset_transform()
  pen.clear_rect(0, 0, pen.canvas.width, pen.canvas.height)
  pen.translate(0, pen.canvas.height)
  pen.scale(scale, -scale)
  pen.line_cap = :round
  pen.line_join = :round
}

// Gives what's drawn a shadow, as from a sun at the upper left. A canvas measures shadows in
// pixels, whatever its transform.
pub fn with_shadow(pen: Pen, depth: F64, draw: fn()) {
  pixels = depth * pen.get_transform().a
  pen.save()
  pen.shadow_color = "rgb(58 16 14 / 0.55)"
  pen.shadow_blur = pixels
  pen.shadow_offset_x = pixels * 0.8
  pen.shadow_offset_y = pixels
  draw()
  pen.restore()
}

pub fn trace_lines(pen: Pen, lines: [List<Point>]) {
  pen.begin_path()
  for line in lines {
    pen.move_to(line[0].x, line[0].y)
    for point in line[1..] { pen.line_to(point.x, point.y) }
  }
}

pub fn trace_blocks(pen: Pen, spots: [Spot]) { trace_lines(pen, spots.map(rough_block)) }

pub fn trace_border(pen: Pen, spots: [Spot]) {
  trace_lines(pen, border_of(spots).map(side => side.line))
}

pub fn trace_circle(pen: Pen, center: Point, radius: F64) {
  pen.begin_path()
  pen.arc(center.x, center.y, radius, 0, tau)
}

pub fn fill(pen: Pen, color: Str) {
  pen.fill_style = color
  pen.fill()
}

pub fn stroke(pen: Pen, color: Str, width: F64) {
  pen.stroke_style = color
  pen.line_width = width
  pen.stroke()
}

// The colors are spaced evenly from one point to the other.
pub fn gradient(pen: Pen, from: Point, to: Point, colors: [Str]) -> CanvasGradient {
  with_colors(pen.create_linear_gradient(from.x, from.y, to.x, to.y), colors)
}

// The colors are spaced evenly from the center outward.
pub fn glow(pen: Pen, center: Point, radius: F64, colors: [Str]) -> CanvasGradient {
  with_colors(pen.create_radial_gradient(center.x, center.y, 0, center.x, center.y, radius), colors)
}

fn with_colors(blend: CanvasGradient, colors: [Str]) -> CanvasGradient {
  for i, color in colors { blend.add_color_stop(F64(i) / F64(colors.size - 1), color) }
  blend
}
