// Keeps the canvas painted, whatever happens to its size or to the browser's graphics.
import browser
import ./film
import ./game
import ./hints
import ./picture/frame
import ./picture/layers { Layers }
import ./picture/scene { Planning }
import ./preview

// The canvas has one pixel for each of the screen's, so that it's sharp at any size.
pub var pixel_width = 0
var cache = Layers()

// How many times the browser has given the canvases back after a reset of its graphics.
var resets = 0

live shown = film.shown else frame.still(game.current)

live planning: Planning? = if film.is_playing or game.current.is_won() {
  none
} else {
  Planning { now: game.current, planned: game.planned, hinted: hints.ring, cursor: preview.cursor }
}

task repaint {
  run while @pixel_width > 0
  restart on @pixel_width, @resets, @shown, @planning

  await next_draw()
  pen = document.element("canvas#cliff").get_context("2d") else return
  scene.paint(pen, edit @cache, game.site, @shown, @planning)
}

fn measure(canvas: HTMLCanvasElement) {
  @pixel_width = (F64(canvas.client_width) * window.device_pixel_ratio).to_int_clamped(3, 3000)
}

pub fn follow_size(canvas: HTMLCanvasElement) {
  ResizeObserver(_ => measure(canvas)).observe(canvas)

  // A window that's moved to another screen may keep its size, and still get more pixels.
  loop {
    _ = await window.match_media("(resolution: {window.device_pixel_ratio}dppx)").next_change()
    measure(canvas)
  }
}

// Each canvas comes back blank, and in its own time, whether it's on the screen or off it. The
// cliff is slow to paint, so that waits for the last of them.
pub fn follow_resets(canvas: HTMLCanvasElement) {
  on_page = canvas.get_context("2d") else return
  pens = @cache.pens() + [on_page]
  for pen in pens {
    pen.canvas.on_contextrestored(_ => {
      if pens.any(other => other.is_context_lost()) { return }
      @cache.forget()
      @resets += 1
    })
  }
}
