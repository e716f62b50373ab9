// The canvas.
import browser
import ./picture/layers { Layers }
import ./picture/scene
import ./rules/sites { sites }

// The canvas has one pixel for each of the screen's, so that it's sharp at any size.
var pixel_width = 0
var cache = Layers()

fn follow_size(canvas: HTMLCanvasElement) {
  ResizeObserver(_ => {
    @pixel_width = (F64(canvas.client_width) * window.device_pixel_ratio).to_int_clamped(3, 3000)
  }).observe(canvas)
}

task repaint {
  run while @pixel_width > 0
  restart on @pixel_width

  await next_draw()
  pen = document.element("canvas#cliff").get_context("2d") else return
  scene.paint(pen, edit @cache, sites[0], sites[0].quarry())
}

pub view Stage() {
  <canvas
    id="cliff"
    width={@pixel_width}
    height={@pixel_width * 2 / 3}
    role="img"
    aria-label="The cliff"
    on.mount={follow_size(element)}
  ></canvas>
}
