# Carve From the Top

A puzzle for the browser. Cut a temple front out of a canyon wall, using the falling rubble as your
only scaffolding. There are eight sites in the canyon and 2,997 in the desert, each with a par to
match. It's written in Stet, whose pages are experimental, and has only been tried in Chromium.

    stet run --watch      # serves it at http://127.0.0.1:8080
    stet prove            # proves the claims
    stet test --scripts   # needs Node 22.15 or later, and Chromium

## Playing

Point at a seam or a heap to see where the mason would stand and where the rubble would land, and
click to do it. With a finger, tap once to look and again to do it. With a keyboard, Tab to the
cliff, move the square with the arrows and press Enter. Z undoes, Y redoes and R starts over. H gives
a hint, which rings the spot to work at and shows its move, so one tap there does it. After a
hint, a click still works where the mouse is, and Enter works at the ring.

While the preview shows the job under the mouse, a click does just that job. If the picture moves
under a still mouse, the preview and its sentence follow to the spot that's now under it, or go if
it's off the picture. The arrows, a finger's first tap and a hint keep the preview through a scroll,
until the mouse next moves over the picture.

At a dead end, even with no job left, the hint gives the fewest moves to undo to a position that can
be won. If Undo can't go back that far, it says to start over.

The preview shows her as a pale ghost. While a move plays out, each seam keeps the sun or shade that
it had before the move. A double click counts as one click. With reduced motion, a move is instant
and its sounds all start at once. If the browser's graphics are reset, the picture comes back by itself.

With forced colors, a star that's earned is solid and any other is an outline. The open site's plaque,
its grade, and the sound switch while it's on, have the system's highlight.

## The rules

- A **cut** frees a whole seam. Each block becomes one unit of rubble, lowest block first.
- A unit drops onto the floor in front of the wall, and rolls to the lower neighbor until neither
  is lower. A tie goes to the left, and the picture's edges hold rubble in.
- A **clearing** carts away a whole heap, which is a run of columns that all hold rubble.
- Cuts and clearings are a move each. Walking is free, over rock or rubble, one level up or down at
  a step. She never jumps or falls, and she steps up onto rubble that lands at her feet.
- She can't slip between two blocks that meet at a corner. A step up or down from one **ledge** to
  another is barred, both ways, while the block just above the lower place is rock or uncut waste. A
  ledge is a footing on top of rock or waste that's higher than its column's floor or heap. The floor
  and the heaps lie in front of the wall, so a step to or from one of them is never barred.
- She reaches one block. She works on whatever she can touch, corners included, even where she
  couldn't step, but not on what she's standing on.
- She stands as near as she can to where you point, so you choose which side she's left on. A tie
  goes to the lower stance, and then to the left.
- Rubble against any block of a seam **buries** all of it. Uncut seams cling to the cliff behind
  them, and don't fall when they're undercut.
- A site is won when no waste or rubble hides the carving, and she can walk to her camel.
- Once a site is won, its work is over. No click, tap or key on the cliff makes a move, and neither
  the pointer nor the sentence offers one. It keeps its moves, stars and rubble until you undo or
  start over, and a position that Undo returns to is played as usual. A click while any move is
  playing out, even the winning one, skips to its end.

Par earns three stars, one move more earns two, and any other win earns one. Hints and Undo cost
nothing. Undo goes back up to 1,000 steps on each site, and Start over is one of them.

Undo, Redo, Start over and Hint keep their places through every step of a game, in any window, so
pressing Undo again in the same place undoes again. A win's result comes below them. While one of
them has the focus, a press goes through any notice that lies over it, except on the notice's buttons.

## Digging out a buried seam

One click on a buried seam carts its heap away and then cuts it. So do two taps, and Enter.

- She carts the heap as if you'd clicked its stone that's nearest, in a straight line, to the block
  that you clicked. A tie goes to the lower stone, and then to the left. Then she cuts as if you'd
  clicked that block again. A stone that lies in front of a seam is still only a heap to cart.
- They're two moves, which Undo and Redo take one at a time. Both are kept from the moment of the
  click. They play out in turn, and a click meanwhile skips to the end of both.
- The preview outlines the heap and the seam. It shows her ghost at the cut, and the rubble and the
  dots as they'd be after both. The sentence's warnings compare with the position after the clearing.
- If more than one heap buries the seam, a click does nothing, and the sentence says so.
- She does both jobs or neither. If she can't cart that heap, or couldn't cut the seam from where
  that would leave her, a click does nothing, and the sentence says which. The heap can still be
  clicked by itself. With no job left at all, the sentence says that instead, as for any refusal.
- Buried seams stay hatched, a hint gives one move, and "From here she can…" counts single moves.

## The desert

There are three grades, each with sites numbered 1 to 999, and nothing has to be unlocked. Easy has
5 to 7 seams, Medium 8 to 10, and Hard 11 to 14.

- Grade and number alone decide a site, and no two have the same map.
- Each can be won in its par and never in fewer, and not without standing on a heap to cut. On each
  Hard site, some game bares the whole carving and leaves her no way down.
- Picking at random among the open jobs makes par in under 10% of games on Easy, 3% on Medium and 1%
  on Hard.
- No site is wider than The Treasury. The waste fills a rectangle, no rock floats, and each seam is
  three or more blocks joined by their sides. Each grade's first hundred have at least twenty shapes
  of rock and floor, and all four designs of front.
- A site opens at once, since it was found and solved beforehand. So the page never has to say that
  one is coming.
- The ninth plaque opens the desert site that this tab last showed, or else chooses Easy.
- Choosing a grade opens its lowest site that isn't won, or 1 if all are. A typed number is one of
  the open site's grade. Each grade shows how many of its sites are won, and their stars.
- "Next site" goes to the next number, and from 999 to 1. After The Treasury it chooses Hard.
- While a desert site is open, the address names it, as in `?site=hard-212`, and "Copy link" copies
  that. A link has no game or stars. It opens its site with your own kept game, and makes that your
  last site. Going to one of the eight takes the name out. Changing site adds nothing to Back.
- A link or a typed number that names no site says so, and leaves you on your last site.

## What's kept

The browser keeps your fewest moves, the last site, the sound switch, and a game for each site, in
the canyon and the desert alike. Playing or opening one site never changes another's stars or game.

- After a reload or a closed tab, every site is as it was left, won or not. Undo and Redo go just as
  they would have, also back over a Start over.
- Leaving the page counts as closing it. A page that Back or Forward brings up has the kept games and
  the stars, as after a reload. If the browser had it in its cache, it's on the site that it was
  showing, which becomes the last site. Switching between open tabs changes no position.
- A move is kept from the moment it's made, even while it plays out. Coming back plays no animation
  and no sound. The pointer, the cursor and a hint aren't kept.
- A game that comes back is one that the rules allow, move by move, from the site's start, whatever
  the save holds. If it's damaged, or the rules refuse any move in it, even one that was undone, that
  site alone opens fresh, with nothing to undo or redo. Its stars stay.
- Keeping a game never costs a star, or the game on another site.
- No tab changes the position that another is showing. A tab takes up a site's kept game when it
  first opens that site, and has its own from then on. What's kept is the game that was changed last
  in any tab, by a move, Undo, Redo or Start over. Opening or looking at a site changes no kept game.
- If the browser can't save a game, the page says so. The game still plays, and lasts until the page
  is closed. What comes back then is the last game that it could save. A game isn't saved if it
  would leave no room for the stars of every site.
- A save from before games were kept opens with its stars, last site and sound switch.

## What's proved

These hold for any map and any moves, for calls that return. A **job** is a seam to cut or a heap to
cart away, and her **stance** is where she stands to do it.

Blocks and rubble:

- No block is lost or made. Waste, rubble and what's been carted away always add up to the waste at
  the start, and a cut carts nothing away.
- A cut frees all of its seam, and no move changes anything else in the wall.
- Each block drops down its own column, lowest first, and comes to rest just where the slope rule
  says. Nothing rolls uphill, a falling unit always stops, and rubble never lies more than one level
  above the next column.
- A clearing takes all of one heap and no other rubble. No move is spent without freeing a block or
  carting a unit away.

The mason:

- She can stand on the floor, on a heap, or in the open on top of rock or waste, and nowhere else.
  She always has such a footing.
- She walks to her work with a footing at every step, and no step is more than one level or barred.
  The game finds every place that she can walk to, and no other.
- No step from ledge to ledge passes between two blocks that meet at a corner, and she can take back
  any step. A step to or from the floor or a heap may pass in front of such a corner.
- She stays where she worked. If rubble lands there, she ends on top of it.
- She can do a job from a stance if and only if the site isn't won, she can walk there and touch the
  work, she isn't standing on it, and it isn't a buried seam. It then costs one move. A job that's
  refused changes nothing.

Clicks:

- A click on a heap, or on a seam that isn't buried, gives that one job, from the nearest stance
  that's allowed. It's refused only if there's no such stance.
- A click on a buried seam gives the same two moves as a click on its heap's nearest stone and then
  one on the same block. It's refused only if more than one heap buries the seam, or one of those
  moves would be refused.
- The reason for a refusal is the true one.
- A move leads to just the position that the rules forecast for it.
- The moves that the hints choose from, and the jobs that count as open, are just those that a click
  can give as a single move.

Wins and stars:

- A site is won if and only if it has no waste, no rubble covers the carving, and she can walk to the
  floor or heap in the camel's column. No cut or clearing changes a won site.
- Only a position that's won is recorded as a win. Recording one keeps the lesser of its moves and
  that site's record, and changes no other record.
- Par or better earns three stars, one move more earns two, and any other win earns one.
- A grade's first site to play is its lowest that isn't won, or 1 if all are. The site after a desert
  site has its grade and the next number, and 1 follows 999.

Kept games:

- Whatever a save holds, the game that opens is one that the rules allow, step by step from that
  site's start. That includes any steps that were undone.
- Replaying any game's steps gives that game back, with all that Undo and Redo can reach.
- When Undo or Redo is available, it goes one step, and changes none of the game's steps. Undo is
  available after each new step, and returns to the position before it.
- Saving a game writes only under its site's name, so it never overwrites the stars, the sound switch
  or another site's game. Loading a game writes nothing.

### Where the proofs stop

The proofs end at the answers that the rules give. These are only tested:

- That the page asks the rules about the right spot, position, site and count of moves, and shows
  what comes back. So it isn't proved that a click does what the preview showed, or that the page
  makes both moves when she digs out a seam.
- That a hint is right, and that par is the fewest moves.
- That Redo is ever available, that Undo goes back more than one step, and which steps are forgotten
  once there are over 1,000.
- That every win is recorded, that every change is saved and comes back, and that a game leaves room
  for the stars.
- That opening or looking at a site changes no kept game.
- Reading a map's text, finding which block is at a spot (`Wall.cell`), and working out how high a
  column of rubble reaches. The proofs take those as given.

Saved stars aren't checked against the rules, so a save that's edited by hand can give any stars. If
they can't be read, every site starts again with none, and the page doesn't say so.

It isn't proved that nothing panics, nor that the searches for a walk and for a hint end.

Some things are checked at run time, by a panic: that a map has only known marks, a mason with a
footing and room for the camp, and that the page makes no move that the rules refuse.

## What's only tested

Much of this is compared with a plain model of the whole game, in rules/model.tests, which shares no
code with the rules.

- That the rules and the model agree on positions, offers and refusals, in sample games on the eight
  sites and on random maps, and in one of 52 moves. That includes how much carving is exposed.
- That each of the eight can be won, that par is the fewest moves, and that none can be won without
  cutting from a heap. The model's own search finds the same par, even when she may work from stances
  that pointing can't give.
- The same for all 2,997 desert sites, and that she can be stranded on each Hard one, and how seldom
  luck makes par. test/desert.stet goes through every game on each, and asks the hints for its par
  too. The model checks 66 of the sites, and plays one random game on each of them all.
- That every desert site is well drawn and unlike the others, that its name and its link lead back
  to it, and that none has changed, either in native code or in JavaScript.
- That a hint is a shortest finish, or else the fewest moves to undo. The model judges those on random
  maps and partway through the sites.
- The grades' counts of wins and stars, typed numbers, links and the address.
- The sentence under the picture, whose counts, warnings and words for a refusal are compared with
  the model's. The words for a seam that can't be dug out are checked in set cases.
- Digging out a seam by mouse, taps and Enter, with its preview, its two films, Undo and reloading,
  in set cases. What a click gives is compared with the model in random games in the desert too.
- The page's figures, stars, Undo, Redo, starting over, changing site and reloading, in set cases,
  and against the model in three random sessions on the first two sites.
- Sample pixels of the picture, the animation, mouse, touch and keys, and saving.
- That a click does the job under the mouse, at the edges of blocks, after a scroll and after a resize.
  That the preview comes back when the picture scrolls back under the mouse, and follows a pan of a
  pinched page, was only checked by hand.
- Kept games that are damaged, saves from before games were kept, several tabs, and storage that's
  full or nearly so.
- Back and Forward to a page in the browser's cache, by test/back.mjs, in set cases and random play.
- That the picture comes back, by test/graphics.mjs, which crashes Chromium's graphics process, and
  wipes the page's canvases in various orders. The GPU there is drawn in software.
- The stars and the buttons' icons with forced colors, light and dark, by test/contrast.mjs. Those
  are Chromium's emulation, and no real contrast theme has been tried.
- That no corner bars her in any position of the eight sites.
- That the picture, its sentence and Undo fit a phone either way up, from 320 by 568 to 430 by 932.
  The desert's controls fit its width, and on a small one they're a short scroll down.
- That a win, Undo, Redo and Start over don't move the buttons, in 13 windows, scrolled or not.
- Which sounds a game plays. The tests run the sounds too, but nobody has listened to them.

Speed was measured by hand. With every site won and a game kept on each, the page opened in under
half a second, and a Hard site in a quarter. The first download is 98 KB, gzipped.

## The code

In site/src, rules/ has the rules, the sites and the solver, with no vars or views. Start at
rules/quarry.stet, where `is_allowed` and `is_move` say all that an order needs and does.
rules/aim.stet turns a spot into one order, and rules/plan.stet says what a click there does. picture/
paints the canvas, game.stet holds the state, saves.stet keeps the games, and app.stet lays out the
page. A site is a map in rules/sites.stet, whose waste has to fill a rectangle. Its rock has to be
joined to the floor by the sides of its blocks, so that none looks loose, and a test checks that.

The .mjs scripts in test/ play the built page in Chromium, for what a page test can't bring about.

A desert site is drawn by rules/drafts.stet, from its grade, its number and the draft that
rules/survey.txt names for it, beside its par. Links and saves rely on those maps, so a test fails if
any of them changes. tools/survey wrote that file, in about 20 minutes on four cores:

    stet build tools/survey/main.stet -o tmp/survey && tmp/survey > site/src/rules/survey.txt

The page uses Stet's look, icons, dialog, tabs, toasts, tooltips and shortcuts. The sentence under
the picture isn't a toast, since it has to last as long as the position that it's about. The page
leaves out zoomable, since the game needs its arrow keys and double taps. It leaves out undo, whose
history holds whole positions and can't be saved or checked move by move. A test holds
rules/history.stet to the same behavior.
