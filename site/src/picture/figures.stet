// Paints the mason and her camel. Each is drawn facing right, with its feet at the origin, from SVG
// paths that are measured in hundredths of a block.
import browser
import ./frame { Pose }
import ./geometry { Point }
import ./drawing { Pen }

const ink = "#2a1512"
const skin = "#b9774c"

fn shape(pen: Pen, color: Str, path: Str) {
  line(pen, ink, 5.0, path)
  pen.fill_style = color
  pen.fill(Path2D(path))
}

fn line(pen: Pen, color: Str, width: F64, path: Str) {
  pen.stroke_style = color
  pen.line_width = width
  pen.stroke(Path2D(path))
}

fn limb(pen: Pen, color: Str, width: F64, path: Str) {
  line(pen, ink, width + 5.0, path)
  line(pen, color, width, path)
}

fn stand_at(pen: Pen, feet: Point, faces_left: Bool) {
  pen.translate(feet.x, feet.y)
  pen.scale(if faces_left { -0.01 } else { 0.01 }, 0.01)
}

pub fn paint_mason(pen: Pen, pose: Pose) {
  pen.save()
  stand_at(pen, pose.feet, pose.faces_left)
  step = pose.stride * 22.0
  limb(pen, "#f4e6cd", 9.0, "M 0 42 L {step} 6 h 6 M 0 42 L {-step} 6 h 6")
  limb(pen, "#fff8ea", 8.0, "M -10 104 q -14 -4 -19 -22")
  shape(pen, "#17788c", "M -20 28 L -13 76 Q 0 88 13 76 L 19 28 Q 0 22 -20 28 Z")
  line(pen, "#f2b632", 6.0, "M -14 54 H 14")
  shape(pen, skin, "M -11 96 a 13 13 0 1 0 26 0 a 13 13 0 1 0 -26 0")
  shape(pen, "#fff8ea", "M 15 101 Q 10 116 -5 112 Q -19 105 -12 85 Q -2 88 0 99 Z")
  line(pen, ink, 3.5, "M 9 95 v 0.5")

  pen.translate(2, 72)
  pen.rotate(pose.swing)
  limb(pen, "#8a5a2c", 3.5, "M 20 -22 L 42 24")
  shape(pen, "#dfe6ea", "M 22 28 Q 48 34 60 9 Q 43 22 22 28 Z")
  limb(pen, "#2092a8", 8.0, "M 0 0 L 12 -12 L 22 -9")
  line(pen, skin, 8.0, "M 25 -8 h 1")
  pen.restore()
}

// Her ghost is only a pale shape with a dashed edge, like the heaps in a preview.
pub fn paint_ghost(pen: Pen, pose: Pose) {
  pen.save()
  stand_at(pen, pose.feet, pose.faces_left)
  head = "M -9 82 C -26 96 -14 116 0 115 C 18 115 22 92 10 82"
  arm = "L 31 64 L 38 84 L 23 100 Q 52 106 64 78 L 46 82 L 34 50 L 17 56"
  hem = "L 24 6 L 12 15 L 0 4 L -12 15 L -25 6 Q -22 66 -9 82 Z"
  outline = "{head} {arm} {hem}"
  pen.fill_style = "rgb(255 255 255 / 0.55)"
  pen.fill(Path2D(outline))
  pen.set_line_dash([6.0, 9.0])
  line(pen, "#123c44", 3.5, outline)
  pen.restore()
}

pub fn paint_camel(pen: Pen, feet: Point) {
  pen.save()
  stand_at(pen, feet, false)
  pen.translate(-50, 0)
  limb(pen, "#c49254", 8.0, "M -28 75 l 4 -36 l -2 -34 M 16 75 l -3 -36 l 1 -34")
  limb(pen, "#e3b674", 9.0, "M -42 78 l -5 -38 l 2 -35 M 27 75 l 3 -36 l -1 -34")
  limb(pen, "#e3b674", 3.0, "M -55 98 q -10 -10 -8 -34")
  body = "M -54 78 Q -64 108 -38 118 Q -12 156 14 120 Q 28 110 38 104 Q 54 100 55 132"
  head = "Q 54 156 74 152 L 96 144 Q 101 132 90 131 L 74 131 Q 76 80 36 74 Q -10 58 -54 78 Z"
  shape(pen, "#e3b674", "{body} {head}")
  shape(pen, "#b3263a", "M -38 119 Q -12 156 14 121 L 14 82 H -38 Z")
  line(pen, "#f2b632", 4.0, "M -35 88 H 11")
  shape(pen, "#8a5a2c", "M -31 112 H 7 L 2 70 H -26 Z")
  line(pen, "#c49254", 2.5, "M -28 101 H 4 M -27 91 H 3 M -26 81 H 2")
  line(pen, ink, 4.5, "M 75 143 h 0.5 M 60 151 l -4 7")
  pen.restore()
}
