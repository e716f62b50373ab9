// Turns what the mouse, a finger and the keys do on the cliff into spots and moves. preview.stet
// decides which of them has the preview.
import browser
import ./game
import ./hints
import ./picture/geometry { Point, at }
import ./preview
import ./rules/spot { Spot }

// Not every browser says what made a click, so this is noted from the press before it.
var was_touch = false

// Where the mouse is on the screen, while it's over the picture.
var mouse: Point? = none

// Turns a place in the window into the screen's pixels, where no scroll or zoom moves the mouse.
fn on_screen(x: F64, y: F64) -> Point {
  seen = window.visual_viewport else panic("the page isn't in a window")
  zoom = seen.scale * window.device_pixel_ratio
  at((x - seen.offset_left) * zoom, (y - seen.offset_top) * zoom)
}

fn place_of(event: PointerEvent) -> Point { on_screen(event.client_x, event.client_y) }

fn spot_under(place: Point) -> Spot {
  box = document.element("canvas#cliff").get_bounding_client_rect()
  (left, right) = (on_screen(box.left, box.bottom), on_screen(box.right, box.bottom))
  block = (right.x - left.x) / F64(game.current.terrain.wall.width())
  Spot {
    x: ((place.x - left.x) / block).floor().to_int_clamped(),
    y: ((left.y - place.y) / block).floor().to_int_clamped(),
  }
}

pub fn hover(event: PointerEvent) {
  if event.touch { return }
  @mouse = place_of(event)
  preview.note(:mouse_moved(spot_under(place_of(event))))
}

fn follow_mouse() {
  preview.note(:picture_moved(@mouse.map(place => spot_under(place))))
}

// The picture can move under a still mouse, so this alone doesn't mean that the mouse has moved.
pub fn cross_edge(event: PointerEvent, is_inside: Bool) {
  if event.touch { return }
  @mouse = if is_inside { place_of(event) } else { none }
  follow_mouse()
}

// A scroll moves the picture, and so does pinching the page or panning it afterward.
pub fn follow_picture() {
  window.on_scroll(_ => follow_mouse())
  window.visual_viewport?.on_scroll(_ => follow_mouse())
  window.visual_viewport?.on_resize(_ => follow_mouse())
}

// Back may bring this page up again, and by then the mouse could be anywhere.
task forget_mouse_on_leaving {
  loop {
    _ = await window.next_pagehide()
    @mouse = none
  }
}

pub fn note_press(event: PointerEvent) { @was_touch = event.touch }

pub fn click(event: PointerEvent) {
  if @was_touch { return touch(event) }
  if event.click_count > 1 { return }
  preview.note(:clicked(spot_under(place_of(event))))
  game.work()
}

// A finger can't hover, so its first tap shows what a job would do, and a second tap does it.
fn touch(event: PointerEvent) {
  shown = game.planned.orders()
  preview.note(:tapped(spot_under(place_of(event))))
  if game.planned.orders() == shown { game.work() }
}

fn move_cursor(right: Int, up: Int) {
  wall = game.current.terrain.wall
  to = (preview.cursor else hints.ring else game.current.mason).moved(right, up)
  inside = Spot { x: to.x.clamp(0, wall.width() - 1), y: to.y.clamp(0, wall.height() - 1) }
  preview.note(:arrow_pressed(inside))
}

pub fn press(event: KeyEvent) {
  if event.alt or event.ctrl or event.meta { return }
  match event.key {
    "ArrowLeft" => move_cursor(-1, 0)
    "ArrowRight" => move_cursor(1, 0)
    "ArrowUp" => move_cursor(0, 1)
    "ArrowDown" => move_cursor(0, -1)
    "Enter" | " " => if not event.repeat { game.work() }
    else => return
  }

  event.prevent_default()
}
