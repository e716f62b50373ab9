// Samples of what the page's picture shows between moves.
import test_tabs { css, wait }
import ../player { Player, arrive, has_foothold, has_mason, shrine_at_par }

with test_tabs

test "the picture has blue sky over red rock" {
  me = arrive()
  (sky, rock) = (me.color(9.0, 11.8), me.color(1.5, 6.5))
  expect sky.b > sky.r and rock.r > 2 * rock.b
}

test "the heap is drawn where the slope rule puts it" {
  me = arrive()
  heights = [(5, 1), (6, 2), (7, 3), (8, 2), (9, 2), (10, 2), (11, 2), (12, 1)]
  under = heights.map(((x, height)) => me.color(F64(x) + 0.5, F64(height) + 0.5))
  beside = [me.color(4.4, 1.5), me.color(13.6, 1.5)]
  me.play([(5, 7)])
  for i, (x, height) in heights {
    stone = me.color(F64(x) + 0.5, F64(height) + 0.5)
    expect stone != under[i] and stone.g > 170
  }

  expect [me.color(4.4, 1.5), me.color(13.6, 1.5)] == beside
  expect me.color(9.5, 3.5).g < 170
}

test "dots mark where she can walk" {
  me = arrive()
  expect has_foothold(me, 0, 9) and has_foothold(me, 8, 8) and has_foothold(me, 17, 9)
  expect not has_foothold(me, 3, 1)
}

test "pointing at a seam shows its heap and her footholds afterward, and changes nothing" {
  me = arrive()
  bare = me.color(7.7, 3.3)
  me.point(5, 7)
  expect me.status() == "Cut this seam: 15 blocks will fall, and bury 2 seams."
  expect me.color(7.7, 3.3).g > bare.g + 20
  expect has_foothold(me, 7, 4) and has_foothold(me, 3, 1) and not has_foothold(me, 8, 8)

  me.tab.hover(css("h1"))
  expect me.color(7.7, 3.3) == bare and me.score()[0] == "0"
}

test "her ghost stands at the end of the seam that's pointed at" {
  me = arrive()
  empty = me.color(12.5, 8.4)
  me.point(11, 7)

  // It's paler than what's behind it, which shows through, and has none of her colors.
  ghost = me.color(12.5, 8.4)
  expect ghost.g > empty.g + 30 and ghost.r > ghost.b + 10
  expect has_mason(me, 4, 8) and not has_mason(me, 12, 8)
  me.point(5, 7)
  expect me.color(12.5, 8.4) == empty
}

test "the mason is drawn on the side that she was sent to" {
  me = arrive()
  expect has_mason(me, 4, 8)
  me.play([(12, 7)])
  expect has_mason(me, 11, 8) and not has_mason(me, 4, 8)
}

// Adds up how red the picture is along one block, which is wider than the hatching.
fn brightness(me: Player, x: Int, y: Int) -> Int {
  List.filled_by(10, i => me.color(F64(x) + 0.25 + 0.05 * F64(i), F64(y) + 0.5).r).sum()
}

test "a seam is in sun if she can cut it, in shade if she can't, and darker still if it's buried" {
  me = arrive()
  (left, bottom) = (brightness(me, 5, 4), brightness(me, 5, 3))
  me.play([(5, 7)])
  expect brightness(me, 5, 4) > left + 300
  expect brightness(me, 5, 3) < bottom - 30
}

test "a seam stays in shade until the move that opens it has played out" {
  me = arrive()
  shaded = brightness(me, 5, 4)
  me.click(5, 7)
  for _ in 0..3 {
    expect brightness(me, 5, 4) == shaded and not has_foothold(me, 3, 1)
    wait(200ms)
  }

  wait(5s)
  expect brightness(me, 5, 4) > shaded + 300
}

test "a cut bares the dark recess behind its seam, and another site has its own cliff" {
  me = arrive()
  expect me.color(7.5, 7.6).r > 180
  me.play([(5, 7)])
  expect me.color(7.5, 7.6).r < 140

  // The second site has rock where the first has sky.
  expect me.color(16.5, 10.7).b > 180
  me.tab.click("The Merchant’s Tomb, 0 stars")
  expect me.color(16.5, 10.7).b < 120
}

test "the roof of The High Place runs on into the cliff at both ends" {
  me = arrive()
  me.tab.click("The High Place, 0 stars")
  for x in 3..=17 {
    rock = me.color(F64(x) + 0.5, 12.5)
    expect rock.r > 2 * rock.b
  }
}

test "once a site is won she's with her camel" {
  me = arrive()
  me.play(shrine_at_par)
  expect has_mason(me, 1, 1)
}

test "night falls on a finished site, and Undo brings back the day" {
  me = arrive()
  sky = me.color(1.0, 10.8)
  me.play(shrine_at_par)
  expect me.color(1.0, 10.8).g < sky.g / 2

  // The doorway is lit.
  expect me.color(9.0, 3.5).r > 220
  me.tab.click("Undo")
  expect me.color(1.0, 10.8) == sky and not me.tab.is_visible("Next site")
}
