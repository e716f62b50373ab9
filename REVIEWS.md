# Reviews

## 2027-01-08, of 4b1f84d

A spot is (column, level), both from 0 at the bottom left. Everything here was seen in the built
page, in headless Chromium.

### What I tried

- A model of my own, through every position of all 3,005 sites. Each par is right.
- About 120 random sessions on the page against that model, by mouse, taps and keys, with Undo, Redo,
  Start over, reloads and hints. They had 30 dig-outs and 500 refused ones. Every sentence, figure
  and hint agreed.
- A double click, a click, a reload, Start over and a change of site during a dig-out. Shortcuts in
  the help and in the number field. Odd links. Back. Two tabs. Damaged games, storage that's full or
  blocked, and a game of over 1,000 steps.
- The edges of blocks at two screen densities, scrolling, and 14 sizes of window.
- Hints on the two sites with the most positions, which took under 2 seconds.

### Bugs, worst first

**1. Back brings up an older game, and the next move erases the newer one.** All in one tab:

1. On The Merchant’s Tomb, click (5, 8).
2. Open the link `/?site=easy-5` from the address bar.
3. Choose The Merchant’s Tomb, and click (12, 5), (12, 3), (5, 1) and (5, 3). That's 6 moves.
4. Press the browser's Back.

It should show 6 moves. README.md says that a tab has its own game on a site from the time that it
first opens it, and this tab left that game at 6. It shows 1 move, with no Redo and no notice. A click
on (12, 5) then saves 2 moves over the 6, and neither Redo nor a reload brings them back. In the same
way, Easy 5 went from won back to 1 move. Its stars stayed.

**2. After a scroll, a click does something other than the preview.** Use a window in which the page
scrolls, such as 700 by 600. On The Merchant’s Tomb, click (5, 8) and (12, 5), and point at the middle
of (12, 4). Scroll down 40 pixels with the wheel, wait a second, and click without moving the mouse.

The ticket says that the preview must show just what the click then does. Up to the click, the
sentence is "Cut this seam: 17 blocks will fall, and bury 1 seam." That would give 3 moves, with 28 in
the wall. The click carts the heap and cuts another seam, which gives 4 moves, with 34 in the wall.

**3. On a high-density screen, a click at a block's edge can do the next block's job.** Use a page of
1280 by 813, at two screen pixels to each of the page's. On The Merchant’s Tomb, click (5, 8) and
(12, 5). Put the mouse at (676, 512.5) in the page's pixels, which is the top edge of (12, 3), and click.

As in bug 2, the click should do what's previewed. The sentence is "Cart away 19 stones, then cut this
seam: 11 blocks will fall." The click carts nothing, and cuts the seam of 17 blocks above. That gives
3 moves, with 28 in the wall and 36 as rubble. The strip where this happens is one screen pixel
thick. I didn't see it at ordinary density.

### For the owner to decide

- **Should damaged stars vanish without a word?** Win two sites, cut a few characters off the end of
  `progress` in local storage, and reload. Every site has no stars, and nothing says why. Choosing a
  site then saves an empty record, though the old text is copied to `progress.unread`. A kept game
  still opens won, with three stars in its result and none on its plaque. Undo and Redo don't earn
  them back.
- **Should a buried seam that she can't dig out still have its heap carted?** She does both jobs or
  neither, as README.md says. So in my random games, about 19 clicks in 20 on a buried seam did
  nothing. Most often she couldn't reach the heap. In about one in six of those refusals, she could
  have carted it, but not then cut the seam.
- **Which sentence wins when she has no job left?** On Easy 97, click (13, 1) and (6, 6), and point at
  (11, 1), which two heaps bury. It says "There’s nothing left that she can work on." README.md allows
  that, but the ticket asks for "More than one heap buries this seam" with no exception.
