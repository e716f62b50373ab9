import test_tabs { wait }
import ./player { arrive, arrive_at_buried_tomb, shrine_at_par }

test "the sound stays switched off after a reload, and the game still plays" with test_tabs {
  me = arrive()
  expect me.tab.attribute("Sound", "aria-pressed") == "true"
  me.tab.click("Sound")
  me.tab.reload()
  expect me.tab.attribute("Sound", "aria-pressed") == "false"
  me.play([(5, 7)])
  expect me.color(8.5, 1.5).g > 170
}

type Ear {}

Ear is Speaker {
  fn play(self, _act: Act, _seconds: F64) {}
}

fn heard() -> List<Act> {
  Speaker.play.calls.map(call => call.args.act).filter(act => act is not :walk_up | :walk_down)
}

test "a cut is heard, unless the sound is off" with test_tabs, Speaker = Ear {} {
  me = arrive()
  me.play([(5, 7)])
  expect heard() == [:strike, :pour]
  me.tab.click("Sound")
  me.play([(5, 1)])
  expect me.score()[0] == "2" and heard() == [:strike, :pour]
}

test "a cut is heard with reduced motion too" with test_tabs, Speaker = Ear {} {
  me = arrive()
  me.tab.set_reduced_motion(true)
  me.play([(5, 7)])
  expect heard() == [:strike, :pour]
}

test "digging out a seam is heard as a clearing and then a cut" with test_tabs, Speaker = Ear {} {
  me = arrive_at_buried_tomb()
  me.tab.set_reduced_motion(each(true, false))
  me.play([(12, 3)])
  expect heard()[4..] == [:strike, :cart, :strike, :pour]
}

test "the switch alone decides whether a game's work and its win are heard"
    with test_tabs, Speaker = Ear {} {
  set_time_limit(120s)
  (is_wanted, is_still) = (each(true, false), each(true, false))
  me = arrive()
  me.tab.set_reduced_motion(is_still)
  if not is_wanted { me.tab.click("Sound") }
  me.play(shrine_at_par)
  work: List<Act> = [:pour, :pour, :pour, :cart, :pour]
  sounds = work.flat_map(act => [Act.strike, act]) + [:nightfall]
  expect me.score()[0] == "5" and heard() == if is_wanted { sounds } else { [] }
}

test "a game that comes back is silent and still" with test_tabs, Speaker = Ear {} {
  me = arrive()
  me.play(shrine_at_par[..4])
  me.click(12, 2)
  sounds = Speaker.play.calls.size
  me.tab.reload()

  // The result shows only when no film is playing.
  expect me.tab.is_visible("Next site")
  wait(12s)
  expect sounds > 0 and Speaker.play.calls.size == sounds
}
