import test_tabs { css, open_tab, wait }

with test_tabs

test "the picture has blue sky over red rock" {
  tab = open_tab("/")
  wait(100ms)
  sky = tab.color_at(css("canvas"), 400.0, 10.0)
  rock = tab.color_at(css("canvas"), 60.0, 300.0)
  expect sky.b > sky.r and rock.r > 2 * rock.b
}
