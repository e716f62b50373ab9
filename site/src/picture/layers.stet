// The cliff is slow to paint and seldom changes, so it's kept on canvases off the screen.
import browser
import ../rules/sites { Site }
import ../rules/wall { Wall }
import ./carving
import ./cliff
import ./drawing { Pen, begin_picture, trace_blocks }

// `site` and `wall` are what the layers show now.
pub type Layers { backdrop: Pen, chalk: Pen, whole: Pen, site: Site? = none, wall: Wall? = none }

pub fn Layers.new() -> Layers {
  Layers { backdrop: new_layer(), chalk: new_layer(), whole: new_layer() }
}

fn new_layer() -> Pen {
  document.create_element("canvas").get_context("2d") else panic("this browser has no 2D canvas")
}

pub fn Layers.pens(self) -> List<Pen> { [@backdrop, @chalk, @whole] }

// Has every layer painted afresh when it's next needed.
pub fn Layers.forget(edit self) { @site = none }

pub fn Layers.paint_cliff(edit self, pen: Pen, site: Site, wall: Wall) {
  if @site != site or @whole.canvas.width != pen.canvas.width { @prepare(pen.canvas, site) }
  if @wall != wall { @cover_with_waste(wall) }
  copy_layer(pen, @whole)
}

fn Layers.prepare(edit self, screen: HTMLCanvasElement, site: Site) {
  terrain = site.quarry().terrain
  wall = terrain.wall
  for layer in @pens() {
    layer.canvas.width = screen.width
    layer.canvas.height = screen.height
    begin_picture(layer, wall.width())
  }

  pieces = carving.pieces_for(site)
  cliff.paint_sky(@backdrop, wall)
  cliff.paint_back_wall(@backdrop, wall)
  carving.paint_stone(@backdrop, pieces)
  cliff.paint_strata(@backdrop, wall, wall.waste_spots(), 0.08)
  cliff.paint_rock(@backdrop, wall)
  cliff.paint_floor(@backdrop, wall, terrain.rubble.piles)
  carving.paint_chalk(@chalk, pieces)
  @site = site
  @wall = none
}

fn Layers.cover_with_waste(edit self, wall: Wall) {
  copy_layer(@whole, @backdrop)
  cliff.paint_waste(@whole, wall)
  @whole.save()
  trace_blocks(@whole, wall.waste_spots())
  @whole.clip()
  copy_layer(@whole, @chalk)
  @whole.restore()
  cliff.paint_cracks(@whole, wall)
  @wall = wall
}

fn copy_layer(pen: Pen, layer: Pen) {
  pen.save()
  pen.reset_transform()
  pen.draw_image(layer.canvas, 0, 0)
  pen.restore()
}
