// The canvas, with the pointer and the keys that work on it.
import browser
import ./game
import ./picture/layers { Layers }
import ./picture/scene
import ./rules/spot { Spot }

// The canvas has one pixel for each of the screen's, so that it's sharp at any size.
var pixel_width = 0
var cache = Layers()

// Not every browser says what made a click, so this is noted from the press before it.
var is_by_finger = false

// Whether it was a finger that pointed last, and not the mouse or the arrows.
var has_tapped = false

pub live awaits_second_tap = @has_tapped and game.is_ready and game.hint_to_tell is none

fn measure(canvas: HTMLCanvasElement) {
  @pixel_width = (F64(canvas.client_width) * window.device_pixel_ratio).to_int_clamped(3, 3000)
}

fn follow_size(canvas: HTMLCanvasElement) {
  ResizeObserver(_ => measure(canvas)).observe(canvas)

  // A window that's moved to another screen may keep its size, and still get more pixels.
  loop {
    _ = await window.match_media("(resolution: {window.device_pixel_ratio}dppx)").next_change()
    measure(canvas)
  }
}

task repaint {
  run while @pixel_width > 0
  restart on @pixel_width, game.shown, game.planning

  await next_draw()
  pen = document.element("canvas#cliff").get_context("2d") else return
  scene.paint(pen, edit @cache, game.site, game.shown, game.planning)
}

fn spot_under(event: PointerEvent) -> Spot {
  block = event.width / F64(game.current.terrain.wall.width())
  Spot {
    x: (event.x / block).floor().to_int_clamped(),
    y: ((event.height - event.y) / block).floor().to_int_clamped(),
  }
}

fn hover(event: PointerEvent) {
  if event.touch { return }
  @has_tapped = false
  game.point_at(spot_under(event))
}

// A finger can't hover, so its first tap shows what a job would do, and a second tap does it.
fn click(event: PointerEvent) {
  if event.click_count > 1 and not @is_by_finger { return }
  shown = game.planned.orders()
  @has_tapped = @is_by_finger
  game.point_at(spot_under(event))
  if not @is_by_finger or game.planned.orders() == shown { game.work() }
}

fn press(event: KeyEvent) {
  if event.alt or event.ctrl or event.meta { return }
  match event.key {
    "ArrowLeft" => game.move_cursor(-1, 0)
    "ArrowRight" => game.move_cursor(1, 0)
    "ArrowUp" => game.move_cursor(0, 1)
    "ArrowDown" => game.move_cursor(0, -1)
    "Enter" | " " => if not event.repeat { game.work() }
    else => return
  }

  @has_tapped = false
  event.prevent_default()
}

pub view Stage() {
  <div
    tabindex="0"
    role="application"
    aria-label="The cliff. Point with the arrow keys, and press Enter to cut or clear."
    on.keydown={press(event)}
  >
    <Picture/>
  </div>
}

view Picture() {
  <canvas
    id="cliff"
    width={@pixel_width}
    height={@pixel_width * 2 / 3}
    role="presentation"
    class.ready={game.is_ready}
    on.pointermove={hover(event)}
    on.pointerleave={if not event.touch { game.point_at(none) }}
    on.pointerdown={@is_by_finger = event.touch}
    on.click={click(event)}
    on.mount={await follow_size(element)}
  ></canvas>
}
