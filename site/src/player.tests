// Plays the page as a person would, by the cliff's columns and levels.
import test_tabs { BrowserTab, TestColor, css, open_tab, wait }

pub const shrine_at_par: List<(Int, Int)> = [(6, 3), (7, 5), (7, 4), (2, 1), (12, 2)]

// `columns` is the width of the site that's open.
pub data Player { tab: BrowserTab, columns: Int = 18 }

pub fn arrive() -> Player {
  tab = open_tab("/")
  tab.set_frame_rate(5)
  wait(500ms)
  Player { tab }
}

pub fn Player.pixel(self, x: F64, y: F64) -> (F64, F64) {
  box = @tab.bounding_box(css("canvas"))
  block = box.width / F64(@columns)
  (x * block, box.height - y * block)
}

pub fn Player.point(self, x: Int, y: Int) {
  (left, top) = @pixel(F64(x) + 0.5, F64(y) + 0.5)
  @tab.point_at(css("canvas"), left, top)
}

pub fn Player.click(self, x: Int, y: Int) {
  @point(x, y)
  @tab.pointer_down()
  @tab.pointer_up()
}

// Clicks each spot, and lets its move play out.
pub fn Player.play(self, spots: [(Int, Int)]) {
  for (x, y) in spots {
    @click(x, y)
    wait(12s)
  }
}

pub fn Player.color(self, x: F64, y: F64) -> TestColor {
  (left, top) = @pixel(x, y)
  @tab.color_at(css("canvas"), left, top)
}

pub fn has_mason(me: Player, x: Int, y: Int) -> Bool {
  tunic = me.color(F64(x) + 0.45, F64(y) + 0.4)
  tunic.b > tunic.r + 100
}

pub fn Player.status(self) -> Text { @tab.texts(css(".stage [role=status]")).join("") }

// Moves, par and the share that's exposed.
pub fn Player.score(self) -> List<Text> { @tab.texts(css(".score dd")) }

// In the wall, rubble, carted away, and the way down.
pub fn Player.ledger(self) -> List<Text> { @tab.texts(css(".ledger dd")) }
