// The canvas, with the pointer and the keys that work on it.
import browser
import ./game
import ./picture/geometry { Point, at }
import ./picture/layers { Layers }
import ./picture/scene
import ./rules/spot { Spot }

// The canvas has one pixel for each of the screen's, so that it's sharp at any size.
var pixel_width = 0
var cache = Layers()

// How many times the browser has given the canvases back after a reset of its graphics.
var resets = 0

// Not every browser says what made a click, so this is noted from the press before it.
var is_by_finger = false

// Where the mouse is on the screen, while it's over the picture.
var mouse: Point? = none

pub live awaits_second_tap = game.pointer == :finger and game.is_ready and game.hint_to_tell is none

fn measure(canvas: HTMLCanvasElement) {
  @pixel_width = (F64(canvas.client_width) * window.device_pixel_ratio).to_int_clamped(3, 3000)
}

fn follow_size(canvas: HTMLCanvasElement) {
  ResizeObserver(_ => measure(canvas)).observe(canvas)

  // A window that's moved to another screen may keep its size, and still get more pixels.
  loop {
    _ = await window.match_media("(resolution: {window.device_pixel_ratio}dppx)").next_change()
    measure(canvas)
  }
}

// Each canvas comes back blank, and in its own time, whether it's on the screen or off it. The
// cliff is slow to paint, so that waits for the last of them.
fn follow_resets(canvas: HTMLCanvasElement) {
  on_page = canvas.get_context("2d") else return
  pens = @cache.pens() + [on_page]
  for pen in pens {
    pen.canvas.on_contextrestored(_ => {
      if pens.any(other => other.is_context_lost()) { return }
      @cache.forget()
      @resets += 1
    })
  }
}

task repaint {
  run while @pixel_width > 0
  restart on @pixel_width, @resets, game.shown, game.planning

  await next_draw()
  pen = document.element("canvas#cliff").get_context("2d") else return
  scene.paint(pen, edit @cache, game.site, game.shown, game.planning)
}

// Turns a place in the window into the screen's pixels, where no scroll or zoom moves the mouse.
fn on_screen(x: F64, y: F64) -> Point {
  seen = window.visual_viewport else panic("the page isn't in a window")
  zoom = seen.scale * window.device_pixel_ratio
  at((x - seen.offset_left) * zoom, (y - seen.offset_top) * zoom)
}

fn place_of(event: PointerEvent) -> Point { on_screen(event.client_x, event.client_y) }

fn spot_under(place: Point) -> Spot {
  box = document.element("canvas#cliff").get_bounding_client_rect()
  (left, right) = (on_screen(box.left, box.bottom), on_screen(box.right, box.bottom))
  block = (right.x - left.x) / F64(game.current.terrain.wall.width())
  Spot {
    x: ((place.x - left.x) / block).floor().to_int_clamped(),
    y: ((left.y - place.y) / block).floor().to_int_clamped(),
  }
}

fn hover(event: PointerEvent) {
  if event.touch { return }
  @mouse = place_of(event)
  game.point_at(spot_under(place_of(event)), :mouse)
}

// The picture can move under a still mouse, and so enter or leave it too. That takes nothing from
// the arrows, a finger or a hint.
fn follow_mouse() {
  if game.pointer == :mouse {
    game.point_at(@mouse.map(place => spot_under(place)), :mouse)
  }
}

fn cross_edge(event: PointerEvent, is_inside: Bool) {
  if event.touch { return }
  @mouse = if is_inside { place_of(event) } else { none }
  follow_mouse()
}

fn follow_scrolling() {
  window.on_scroll(_ => follow_mouse())
  window.visual_viewport?.on_scroll(_ => follow_mouse())
  window.visual_viewport?.on_resize(_ => follow_mouse())
  window.on_pagehide(_ => @mouse = none)
}

fn click(event: PointerEvent) {
  if @is_by_finger { return touch(event) }
  if event.click_count > 1 { return }

  // The browser rounds a click's place, so the spot that the mouse's preview is of comes first.
  if game.pointer != :mouse or game.pointed is none {
    game.point_at(spot_under(place_of(event)), :mouse)
  }

  game.work()
}

// A finger can't hover, so its first tap shows what a job would do, and a second tap does it.
fn touch(event: PointerEvent) {
  shown = game.planned.orders()
  game.point_at(spot_under(place_of(event)), :finger)
  if game.planned.orders() == shown { game.work() }
}

fn press(event: KeyEvent) {
  if event.alt or event.ctrl or event.meta { return }
  match event.key {
    "ArrowLeft" => game.move_cursor(-1, 0)
    "ArrowRight" => game.move_cursor(1, 0)
    "ArrowUp" => game.move_cursor(0, 1)
    "ArrowDown" => game.move_cursor(0, -1)
    "Enter" | " " => if not event.repeat { game.work() }
    else => return
  }

  event.prevent_default()
}

pub view Stage() {
  <div
    tabindex="0"
    role="application"
    aria-label="The cliff. Point with the arrow keys, and press Enter to cut or clear."
    on.keydown={press(event)}
  >
    <Picture/>
  </div>
}

view Picture() {
  <canvas
    id="cliff"
    width={@pixel_width}
    height={@pixel_width * 2 / 3}
    role="presentation"
    class.ready={game.is_ready}
    on.pointermove={hover(event)}
    on.pointerenter={cross_edge(event, true)}
    on.pointerleave={cross_edge(event, false)}
    on.pointerdown={@is_by_finger = event.touch}
    on.click={click(event)}
    on.mount={
      follow_scrolling()
      follow_resets(element)
      await follow_size(element)
    }
  ></canvas>
}
