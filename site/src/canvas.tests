import random
import test_tabs { css, wait }
import ./player { Player, arrive }

with test_tabs

fn pixels_across(me: Player) -> Int? { me.tab.attribute(css("canvas"), "width")?.to_int() }

test "the picture stays sharp when its window is moved to a finer screen" {
  me = arrive()
  me.tab.resize(1280, 800)
  wait(1s)
  expect pixels_across(me) == 944
  me.tab.resize(1280, 800, pixel_ratio: 2.0)
  wait(1s)
  expect pixels_across(me) == 1888
}

test "through any changes of size and screen, the picture has the screen's pixels" {
  set_time_limit(120s)
  var dice = random.new(1)
  me = arrive()
  for _ in 0..12 {
    pixel_ratio = [1.0, 1.1, 1.5, 2.0, 3.0][dice.below(5)]
    me.tab.resize([360, 900][dice.below(2)], 700, pixel_ratio: pixel_ratio)
    wait(1s)
    width = me.tab.bounding_box(css("canvas")).width.round()
    expect pixels_across(me) == (width * pixel_ratio + 0.001).to_int_clamped()
    expect me.color(9.0, 11.8).b > 180
  }
}
