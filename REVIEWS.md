# Reviews

## 2027-01-08, of 4b1f84d

A spot is (column, level), both from 0 at the bottom left. Everything here was seen in the built
page, in headless Chromium.

### What I tried

- A model of my own, through every position of all 3,005 sites. Each par is right.
- About 120 random sessions on the page against that model, by mouse, taps and keys, with Undo, Redo,
  Start over, reloads and hints. They had 30 dig-outs and 500 refused ones. Every sentence, figure
  and hint agreed.
- A double click, a click, a reload, Start over and a change of site during a dig-out. Shortcuts in
  the help and in the number field. Odd links. Back. Two tabs. Damaged games, storage that's full or
  blocked, and a game of over 1,000 steps.
- The edges of blocks at two screen densities, scrolling, and 14 sizes of window.
- Hints on the two sites with the most positions, which took under 2 seconds.

### Bugs, worst first

**1. Back brings up an older game, and the next move erases the newer one.** All in one tab:

1. On The Merchant’s Tomb, click (5, 8).
2. Open the link `/?site=easy-5` from the address bar.
3. Choose The Merchant’s Tomb, and click (12, 5), (12, 3), (5, 1) and (5, 3). That's 6 moves.
4. Press the browser's Back.

It should show 6 moves. README.md says that a tab has its own game on a site from the time that it
first opens it, and this tab left that game at 6. It shows 1 move, with no Redo and no notice. A click
on (12, 5) then saves 2 moves over the 6, and neither Redo nor a reload brings them back. In the same
way, Easy 5 went from won back to 1 move. Its stars stayed.

**2. After a scroll, a click does something other than the preview.** Use a window in which the page
scrolls, such as 700 by 600. On The Merchant’s Tomb, click (5, 8) and (12, 5), and point at the middle
of (12, 4). Scroll down 40 pixels with the wheel, wait a second, and click without moving the mouse.

The ticket says that the preview must show just what the click then does. Up to the click, the
sentence is "Cut this seam: 17 blocks will fall, and bury 1 seam." That would give 3 moves, with 28 in
the wall. The click carts the heap and cuts another seam, which gives 4 moves, with 34 in the wall.

**3. On a high-density screen, a click at a block's edge can do the next block's job.** Use a page of
1280 by 813, at two screen pixels to each of the page's. On The Merchant’s Tomb, click (5, 8) and
(12, 5). Put the mouse at (676, 512.5) in the page's pixels, which is the top edge of (12, 3), and click.

As in bug 2, the click should do what's previewed. The sentence is "Cart away 19 stones, then cut this
seam: 11 blocks will fall." The click carts nothing, and cuts the seam of 17 blocks above. That gives
3 moves, with 28 in the wall and 36 as rubble. The strip where this happens is one screen pixel
thick. I didn't see it at ordinary density.

### For the owner to decide

- **Should damaged stars vanish without a word?** Win two sites, cut a few characters off the end of
  `progress` in local storage, and reload. Every site has no stars, and nothing says why. Choosing a
  site then saves an empty record, though the old text is copied to `progress.unread`. A kept game
  still opens won, with three stars in its result and none on its plaque. Undo and Redo don't earn
  them back.
- **Should a buried seam that she can't dig out still have its heap carted?** She does both jobs or
  neither, as README.md says. So in my random games, about 19 clicks in 20 on a buried seam did
  nothing. Most often she couldn't reach the heap. In about one in six of those refusals, she could
  have carted it, but not then cut the seam.
- **Which sentence wins when she has no job left?** On Easy 97, click (13, 1) and (6, 6), and point at
  (11, 1), which two heaps bury. It says "There’s nothing left that she can work on." README.md allows
  that, but the ticket asks for "More than one heap buries this seam" with no exception.

## 2027-01-08, of 0a848a5

This looks where the review above didn't. The code hasn't changed since, so bugs 1 to 3 stand, and
the numbers go on from there. Everything here was seen in the built page, in headless Chromium, with
its phones and high contrast emulated.

### What I tried

- All 2,997 desert sites in the page itself, won by following the hints. Each took its par and earned
  three stars, with no error, and the grades' counts were right. No hint took over 2.4 seconds.
- 1,400 random clicks, taps, keys and resizes with the animation on. Reloads kept the same figures.
- One pixel through every frame of a dig-out, and when the browser is asked for a sound.
- Saves made by two older builds, also with the older page still open. A frozen tab that wakes after
  another has won a site. No star was lost.
- Pressing Undo and "Next site" twice on a won site. Whether a longer sentence moves the picture, in
  980 sizes of window. It never does.
- Caps Lock, other keyboard layouts, shortcuts after a button has lost the focus, a pen, and the other
  mouse buttons. "Copy link" over plain HTTP.
- A reset of the browser's graphics, high contrast, large type, and very small windows.

### Bugs, worst first

None of these loses a star, and I found nothing wrong in the rules.

**4. After a win, a second press on Undo can start over, or open another site.** In a page of 1024 by
768, win The Wayside Shrine in 5 moves by the hints. Click the middle of Undo, wait a second, and click
again without moving the mouse.

That should give 3 moves, since Undo is how a player goes back to try for a better finish. It gives 0.
The first click moves the buttons up, and the second lands on Start over. Undo then brings back 4
moves, but Redo no longer leads to the win. It's the same at 960 by 950. On a phone of 412 by 915, win
Easy 1 and tap Undo twice, and the second tap opens Easy 2. At most other sizes, such as 1280 by 800,
the second press lands on no button, and does nothing.

**5. When the browser's graphics are reset, the cliff disappears.** A browser does that when its
graphics process or the driver restarts. Start Chromium with `--enable-gpu --ignore-gpu-blocklist
--enable-gpu-rasterization --use-angle=swiftshader --enable-unsafe-swiftshader`. On The Merchant’s Tomb,
click (5, 8) and (12, 5), and send the DevTools command `Browser.crashGpuProcess`.

The browser gives the canvas back, so the picture should return. It stays blank. Pointing brings back
the mason, the camel, the rubble and the marks, but there's no sky, rock, waste or carving, so the
seams that she can cut can't be seen. Clicks still make moves. A move, Undo, Start over and the site's
own plaque all leave it so. Another site, or a reload, mends it.

**6. In high contrast, stars that aren't earned look earned.** Turn on forced colors, as a contrast
theme in Windows does. On The Merchant’s Tomb, click (5, 8), (12, 5), (12, 3), (9, 1), (9, 3), (7, 4),
(5, 6) and (2, 1), which wins in 9 moves.

Par is 8, so README.md gives that two stars. The result shows three solid ones, all alike. So does the
plaque of each canyon site that has never been played. Only the open site's plaque is right. The sound
switch can't be seen either, while the sound is on.

**7. In a small window that's wider than it's high, the cliff is too small to play.** Open the page at
412 by 360, which is about half of a phone's split screen.

The picture should take the window's width, as it does at 412 by 413, where it's 396 by 264. It's 111
by 74, so a block is 6 pixels wide, and the last plaques are off the side. At 320 by 225, which is a
page of 1280 by 900 zoomed to 400%, the picture is 4 by 3 and the sentence is cut off. README.md
promises a fit only from 320 by 568, either way up, but here no scrolling makes the game playable.

### For the owner to decide

- **Should a click follow the hint's preview, if the mouse hasn't moved?** On The Merchant’s Tomb,
  click (5, 8) and (12, 5), point at (12, 3), and press H. The preview is now the hint's clearing, and
  Enter does that, which gives 3 moves. A click digs out the seam under the mouse instead, which gives
  4. That's where the player is pointing, but the ticket says that the preview shows just what the
  click then does.
