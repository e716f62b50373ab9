// Turns what the mouse, a finger and the keys do on the cliff into spots and moves.
import browser
import ./game
import ./picture/geometry { Point, at }
import ./rules/spot { Spot }

// Not every browser says what made a click, so this is noted from the press before it.
var is_by_finger = false

// Where the mouse is on the screen, while it's over the picture.
var mouse: Point? = none

// Turns a place in the window into the screen's pixels, where no scroll or zoom moves the mouse.
fn on_screen(x: F64, y: F64) -> Point {
  seen = window.visual_viewport else panic("the page isn't in a window")
  zoom = seen.scale * window.device_pixel_ratio
  at((x - seen.offset_left) * zoom, (y - seen.offset_top) * zoom)
}

fn place_of(event: PointerEvent) -> Point { on_screen(event.client_x, event.client_y) }

fn spot_under(place: Point) -> Spot {
  box = document.element("canvas#cliff").get_bounding_client_rect()
  (left, right) = (on_screen(box.left, box.bottom), on_screen(box.right, box.bottom))
  block = (right.x - left.x) / F64(game.current.terrain.wall.width())
  Spot {
    x: ((place.x - left.x) / block).floor().to_int_clamped(),
    y: ((left.y - place.y) / block).floor().to_int_clamped(),
  }
}

pub fn hover(event: PointerEvent) {
  if event.touch { return }
  @mouse = place_of(event)
  game.point_at(spot_under(place_of(event)), :mouse)
}

// The picture can move under a still mouse, and so enter or leave it too. That takes nothing from
// the arrows, a finger or a hint.
fn follow_mouse() {
  if game.pointer == :mouse {
    game.point_at(@mouse.map(place => spot_under(place)), :mouse)
  }
}

pub fn cross_edge(event: PointerEvent, is_inside: Bool) {
  if event.touch { return }
  @mouse = if is_inside { place_of(event) } else { none }
  follow_mouse()
}

// A scroll moves the picture, and so does pinching the page or panning it afterward.
pub fn follow_picture() {
  window.on_scroll(_ => follow_mouse())
  window.visual_viewport?.on_scroll(_ => follow_mouse())
  window.visual_viewport?.on_resize(_ => follow_mouse())
}

// Back may bring this page up again, and by then the mouse could be anywhere.
task forget_mouse_on_leaving {
  loop {
    _ = await window.next_pagehide()
    @mouse = none
  }
}

pub fn note_press(event: PointerEvent) { @is_by_finger = event.touch }

pub fn click(event: PointerEvent) {
  if @is_by_finger { return touch(event) }
  if event.click_count > 1 { return }

  // The browser rounds a click's place, so the spot that the mouse's preview is of comes first.
  if game.pointer != :mouse or game.pointed is none {
    game.point_at(spot_under(place_of(event)), :mouse)
  }

  game.work()
}

// A finger can't hover, so its first tap shows what a job would do, and a second tap does it.
fn touch(event: PointerEvent) {
  shown = game.planned.orders()
  game.point_at(spot_under(place_of(event)), :finger)
  if game.planned.orders() == shown { game.work() }
}

pub fn press(event: KeyEvent) {
  if event.alt or event.ctrl or event.meta { return }
  match event.key {
    "ArrowLeft" => game.move_cursor(-1, 0)
    "ArrowRight" => game.move_cursor(1, 0)
    "ArrowUp" => game.move_cursor(0, 1)
    "ArrowDown" => game.move_cursor(0, -1)
    "Enter" | " " => if not event.repeat { game.work() }
    else => return
  }

  event.prevent_default()
}
