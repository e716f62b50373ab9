// Plays the page as a person would, by the cliff's columns and levels.
import test_tabs { BrowserTab, TestColor, css, open_blank_tab, open_tab, wait }
import ./rules/helpers { solve }
import ./rules/places
import ./rules/sites { Site }

pub const shrine_at_par: List<(Int, Int)> = [(6, 3), (7, 5), (7, 4), (2, 1), (12, 2)]

pub const no_such_site = "There’s no such site. Easy, Medium and Hard each go from 1 to 999."

pub data Player { tab: BrowserTab }

// The cliff takes the keyboard's focus, for the arrows and Enter.
pub const cliff = css("[role=application]")

pub fn arrive(address: Str = "/", browser: Str = "tab") -> Player {
  tab = open_tab(address, browser: browser)
  tab.set_frame_rate(5)
  wait(500ms)
  Player { tab }
}

pub fn arrive_with(saved: [(Text, Text)]) -> Player {
  tab = open_blank_tab()
  for (key, text) in saved { tab.store(:local, key, text) }
  tab.visit("/")
  tab.set_frame_rate(5)
  wait(500ms)
  Player { tab }
}

// Two moves into The Merchant’s Tomb, where one heap of 19 stones buries the two lowest seams.
pub fn arrive_at_buried_tomb() -> Player {
  me = arrive()
  me.tab.click("The Merchant’s Tomb, 0 stars")
  me.play([(5, 8), (12, 5)])
  me
}

pub fn Player.reload(self) {
  @tab.reload()
  wait(500ms)
}

pub fn Player.site_name(self) -> Text { @tab.texts(css("h2")).join("") }

fn Player.site(self) -> Site {
  places.named(@site_name())?.site() else panic("no site is open")
}

pub fn Player.columns(self) -> Int { @site().map.lines()[0].size }

pub fn Player.pixel(self, x: F64, y: F64) -> (F64, F64) {
  box = @tab.bounding_box(css("canvas"))
  block = box.width / F64(@columns())
  (x * block, box.height - y * block)
}

pub fn Player.point(self, x: Int, y: Int) {
  (left, top) = @pixel(F64(x) + 0.5, F64(y) + 0.5)
  @tab.point_at(css("canvas"), left, top)
}

pub fn Player.click(self, x: Int, y: Int) {
  @point(x, y)
  @tab.pointer_down()
  @tab.pointer_up()
}

// Clicks each spot, and lets its move play out.
pub fn Player.play(self, spots: [(Int, Int)]) {
  for (x, y) in spots {
    @click(x, y)
    wait(12s)
  }
}

// Clicks without moving the mouse. The wait keeps this and the next from being a double click.
pub fn Player.click_in_place(self) {
  @tab.pointer_down()
  @tab.pointer_up()
  wait(1s)
}

// Focuses the cliff, and presses each arrow so many times.
pub fn Player.press_arrows(self, arrows: [(Str, Int)]) {
  @tab.focus(cliff)
  for (key, times) in arrows {
    for _ in 0..times { @tab.press(key) }
  }
}

pub fn Player.choose(self, grade: Str) {
  @tab.click("The desert")
  @tab.click(css(".grades button", showing: grade))
}

pub fn Player.ask_for(self, number: Str) {
  @tab.type("Site number", number)
  @tab.click("Go")
}

// Makes the first moves of the open site's best game, from its start.
pub fn Player.play_best(self, moves: Int) {
  :finish(spots) = solve(@site().quarry()) else panic("the site can't be finished")
  @tab.set_reduced_motion(true)
  for spot in spots[..moves] {
    @point(spot.x, spot.y)
    @click_in_place()
  }
}

pub fn Player.win_at_par(self) {
  @play_best(@score()[1].to_int() else panic("there's no par"))
}

pub fn Player.color(self, x: F64, y: F64) -> TestColor {
  (left, top) = @pixel(x, y)
  @tab.color_at(css("canvas"), left, top)
}

pub fn has_mason(me: Player, x: Int, y: Int) -> Bool {
  tunic = me.color(F64(x) + 0.45, F64(y) + 0.4)
  tunic.b > tunic.r + 100
}

pub fn has_foothold(me: Player, x: Int, y: Int) -> Bool {
  me.color(F64(x) + 0.5, F64(y) - 0.04) == TestColor { r: 127, g: 233, b: 220, a: 255 }
}

pub fn tap(me: Player, x: Int, y: Int) {
  (left, top) = me.pixel(F64(x) + 0.5, F64(y) + 0.5)
  me.tab.finger_down(css("canvas"), left, top)
  me.tab.finger_up()
  wait(1s)
}

pub fn Player.status(self) -> Text { @tab.texts(css(".stage [role=status]")).join("") }

// Moves, par and the share that's exposed.
pub fn Player.score(self) -> List<Text> { @tab.texts(css(".score dd")) }

// In the wall, rubble, carted away, and the way down.
pub fn Player.ledger(self) -> List<Text> { @tab.texts(css(".ledger dd")) }

// The moves, and the blocks that are in the wall, lying as rubble and carted away.
pub fn Player.figures(self) -> List<Text> { @score()[..1] + @ledger()[..3] }
