# Carve From the Top

This is a puzzle for the browser. You have a mason cut a temple front out of a canyon wall, with the
falling rubble as her only scaffolding, and then she has to walk down to her camel. There are eight
puzzles in the canyon and 2,997 in the desert. It's written in Stet, and needs Node 22.15 or later.

    stet run --watch    # serves the game at http://127.0.0.1:8080

## Win your first puzzle

The game opens on The Wayside Shrine. Dark cracks divide the sandstone over the temple into four
pieces, called **seams**. Point at one, and the **sentence** under the picture says what a click
would do. Click these in turn, and let each move play out. With a finger, tap each one twice.

| Click | The sentence beforehand |
|-|-|
| 1. The big seam on the right, which covers the door | Cut this seam: 18 blocks will fall, and bury 1 seam. |
| 2. The seam at the top, which covers the peak of the roof | Cut this seam: 15 blocks will fall. |
| 3. The small seam on the left, just above the rubble | Cut this seam: 6 blocks will fall. |
| 4. Any stone of the rubble | Cart away this heap of 39 stones. |
| 5. The last seam, which covers the steps | Cut this seam: 9 blocks will fall. |

She walks to her camel, night falls, and you have three stars. The last nine stones can stay, since
they hide none of the temple.

## The words

- A **site** is one puzzle, and you choose one by its **plaque** above the picture. Its wall is a grid
  of **blocks**, in columns and levels. **Rock** stays for good, and seams of **waste** hide the
  **carving**.
- **Rubble** is the loose stones on the floor, which lies in front of the wall. A **heap** is a run of
  columns that all hold rubble. A seam is **buried** if rubble lies against any of its blocks.
- A **job** is a **cut** of a seam or a **clearing** of a heap, and her **stance** is where she stands
  to do it. **Par** is the fewest moves that win a site.
- A **footing** is a place on the floor, on a heap, or in the open on top of rock or waste. It's a
  **ledge** if it's higher than its column's floor or heap.
- A **position** is how a site stands between moves, and a **game** is all that Undo and Redo can reach.
- The **preview** shows a job before it's done: her stance as a pale ghost, where the rubble would
  land, and blue dots where she could then walk.

## The rules that must always hold

1. **No block is lost or made.** A cut frees a whole seam, and each block becomes exactly one stone.
   A clearing carts away one whole heap. Nothing else changes, so a seam that's undercut doesn't fall.
2. **Rubble settles by one slope rule.** Each block drops down its own column, lowest block first, and
   rolls to the lower neighbor until neither is lower. A tie goes to the left, and the picture's edges
   hold rubble in. So rubble never lies more than one level above the next column.
3. **She always has a footing,** and walks at most one level up or down at a step. She never jumps or
   falls, and can take back any step. She stays where she worked, and steps up onto rubble that lands
   at her feet.
4. **She can't slip between two blocks that meet at a corner.** A step up or down from ledge to ledge
   is barred, both ways, while the block just above the lower one is rock or waste. A step to or from
   the floor or a heap is never barred.
5. **She works only on what she can reach.** She can do a job from any stance that she can walk to and
   that touches the work, even at a corner that she couldn't pass. But she can't work on what she's
   standing on, or cut a buried seam.
6. **Each job costs one move.** Walking is free, and a job that's refused changes nothing.
7. **A site is won** when no waste or rubble hides the carving and she can walk to her camel. After
   that, no job changes it.
8. **Only a win earns stars.** Par earns three, one move more earns two, and any other win earns one.
   Each site keeps its best win, which nothing on another site changes.
9. **A saved game comes back only if the rules allow it,** move by move from the site's start. That
   includes any moves that were undone.
10. **Saving a game never costs a star,** the sound switch, or the game on another site.
11. **While the preview shows the job under the mouse, a click does just that job.**
12. **A desert site never changes.** Its grade and number alone decide it, and links and saves rely on
    that.

## The other rules

### Choosing a job

- With a mouse, point to look and click to work. A double click counts as one click. With a finger,
  tap once to look and again to work. With a keyboard, Tab to the cliff, move the square with the
  arrows, and press Enter or Space. Holding that key makes no more moves, and the cliff ignores keys
  that come with Ctrl, Alt or Meta. Below, a click means any of these.
- She takes the stance that's nearest to where you point, so you choose which side she's left on. A
  tie goes to the lower stance, and then to the left.
- Whatever you used last has the preview. If the picture moves under a still mouse, the mouse's preview
  and its sentence follow to the spot that's now under it, or go if there's none. The arrows, a first
  tap and a hint keep the preview through a scroll, until the mouse next moves over the picture.
- A refused click says why. If she has no job left at all, the sentence says that instead.
- On a won site, neither the pointer nor the sentence offers a move, until you undo or start over.

### Digging out a buried seam

- One click on a buried seam carts its heap away and then cuts it. That's two moves, which play out in
  turn, and which Undo and Redo take one at a time.
- She carts the heap as if you'd clicked its stone that's nearest, in a straight line, to the block
  that you clicked, with ties as for a stance. Then she cuts as if you'd clicked that block again. A
  stone in front of a seam is only ever a heap to cart.
- She does both jobs or neither. The click is refused if more than one heap buries the seam, if she
  can't cart that heap, or if she couldn't then cut the seam.
- The preview outlines the heap and the seam, with her ghost at the cut, and the rubble and the dots as
  they'd be after both. The sentence's warnings compare with the position after the clearing.
- The seam is hatched like any that's buried. Hints, and "From here she can…", count single moves.

### Undo and hints

- Z undoes, Y redoes, R starts over, H gives a hint, and ? opens the help. Hints and Undo cost nothing.
  Undo goes back up to 1,000 steps on each site, and Start over is one of them.
- A hint rings the spot for the next move of a shortest win, and previews it. One tap on the ring makes
  that move, and so does Enter, but the mouse still clicks where it's pointing.
- If the position can't be won, even with no job left, a hint gives the fewest moves to undo to one that
  can. If Undo can't go back that far, it says to start over.
- Undo, Redo, Start over and Hint keep their places through every step of a game, in any window, and a
  win's result comes below them. While one of them has the focus, a press goes through any notice that
  lies over it, except on the notice's own buttons.

### The picture

- A seam that she can cut is in sun, and any other is in shade. While a move plays out, each keeps the
  look that it had before, and a click only skips to the end, even of a dig-out or a win.
- With reduced motion, a move is instant, and its sounds all start at once.
- If the browser's graphics are reset, the picture comes back by itself.
- With forced colors, an earned star is solid and any other is an outline. The open site's plaque, its
  grade, and the sound switch while it's on, have the system's highlight.
- The picture, its sentence and Undo fit a phone either way up, from 320 by 568 to 430 by 932. The
  desert's controls fit its width, and may be a short scroll down.

### The sites

- Every site can be won in its par, and none without standing on a heap to cut. Its waste fills a
  rectangle, and all its rock is joined to the floor by the sides of its blocks.
- The desert has three **grades**, each with sites numbered 1 to 999. Nothing has to be unlocked, and a
  site opens at once. Easy has 5 to 7 seams, Medium 8 to 10, and Hard 11 to 14. Picking at random among
  the open jobs makes par in under 10%, 3% and 1% of their games. On each Hard site, some game bares the
  whole carving and leaves her no way down.
- No two desert sites have the same map, and none is wider than The Treasury. Each seam is three or more
  blocks joined by their sides. Each grade's first hundred have at least twenty shapes of rock and
  floor, and all four designs of front.
- The ninth plaque opens the desert site that this tab last showed, or else chooses Easy. Choosing a
  grade opens its lowest site that isn't won, or 1 if all are. A typed number is one of the open site's
  grade. Each grade shows how many of its sites are won, and their stars.
- "Next site" goes to the next number, and from 999 to 1. After The Treasury it chooses Hard.
- The address names the open site only in the desert, as in `?site=hard-212`, and changing site adds
  nothing to Back. "Copy link" copies the address, or says that it couldn't. A link has no game or
  stars, so it opens its site with your own game, and makes that your last site.
- A link or a typed number that names no site says so, and leaves you on your last site.

### What's kept

- The browser keeps your stars, your last site, the sound switch, and a game for each site, won or not.
  The pointer, the square and a hint aren't kept, and coming back plays no animation or sound.
- A game is saved the moment that a click, Undo, Redo or Start over changes it, even if the move is
  still playing out. Opening or looking at a site changes no saved game.
- A tab takes up a site's saved game when it first opens that site, and has its own from then on. No
  tab changes another's position, and the game that was changed last is the one that's kept.
- Leaving the page counts as closing it, so Back and Forward bring up what a reload would. But a page
  from the browser's cache stays on the site that it was showing, which becomes the last site.
- If a site's game is damaged or breaks rule 9, that site alone opens fresh, with its stars and nothing
  to undo or redo. A save that has no games still opens with its stars, last site and sound switch.
- If the browser can't save a game, or that would leave no room for every site's stars, the page says
  so. The game plays on until the page is closed, and the last one that was saved comes back.

## Known limits

- In a small, wide window, such as 412 by 360, the picture is too small to play.
- In a short window, such as 1366 by 600, a win's stars need a scroll.
- Saved stars aren't checked against the rules, so a save that's edited by hand can give any stars. If
  they can't be read, every site starts again with none, and the page doesn't say so. A site that comes
  back won has to be won again to earn them, and Redo doesn't count.
- Stet's pages are experimental, and this one has only been tried in Chromium.

## How it's checked

### Proved

These hold for any map and any moves, in calls that return.

- Rules 1 to 7 and 9 are proved. The game also finds every place that she can walk to, no move is spent
  without freeing a block or carting a stone, and a falling stone always stops.
- Rule 8 is proved of each win that's recorded, and rule 10 as far as that saving a game writes only
  under its own site's name. Loading a game writes nothing.
- The job and the stance that a click gives, and both moves of a dig-out, are as the rules above say. A
  click is refused only when they say so, and the reason that's found is the true one. A move leads to
  just the position that was forecast for it.
- The moves that hints choose from, and the jobs that count as open, are just those that a click can
  give as a single move.
- Replaying a game's steps gives that game back. When Undo or Redo is available, it goes one step and
  loses none. Undo is available after each new step, and returns to the position before it.
- A grade's first site to play, and the site after a desert site, are the right ones.

The proofs end at the answers that the rules give, so they don't show that the page asks about the right
spot, position, site or count of moves. They take as given the reading of a map, which block is at a
spot (`Wall.cell`), and how high a column of rubble reaches. It isn't proved that nothing panics, or
that the searches for a walk and for a hint end. A panic checks on every call that a map has only known
marks, a mason with a footing and room for the camel, and that the page makes no refused move.

### Only tested

All the rest is only tested, including rules 11 and 12, that every win is recorded, that every change is
saved, and that a game leaves room for the stars.

- A plain model of the game, which shares no code with the rules, plays sample games and random maps
  beside them. It judges their positions, clicks and refusals, the hints, and the sentence. It also
  judges the page's figures and stars through three random sessions.
- The model checks par on the canyon's sites and 66 of the desert's, even from stances that pointing
  can't give. test/desert.stet goes through every game on every desert site, without the model. No
  corner bars her in any position of the canyon's sites.
- Undo and Redo are compared with Stet's own history, long past their limit of 1,000 steps.
- Page tests play with the mouse, a finger and the keys, and read back the words, the layout, the sounds
  and sample pixels. They cover links, damaged saves, several tabs and full storage too.
- Scripts drive Chromium through Back and Forward, a real wheel, a refused clipboard, a graphics crash
  and forced colors. Phones and contrast themes are only emulated, and the GPU is drawn in software.

### Only checked by hand

The preview follows a pan of a pinched page. With every site won and a game kept on each, the page
opened in under half a second, and a Hard site in a quarter. The first download is under 100 KB,
gzipped. Nobody has listened to the sounds.

## The code

Everything here is in site/src. Start at rules/quarry.stet, where `is_allowed` and `is_move` say all
that a move needs and does. Then read rules/aim.stet and rules/plan.stet, which say what a click gives.
Nothing in rules/ has a var or a view, and its model.tests has to stay apart from the code that it checks.

On the page, game.stet holds the game, preview.stet says who has the preview, and app.stet lays it all
out. input.stet hears the player, canvas.stet keeps the picture painted with picture/, and words.stet
has the sentence. Each .tests file is named for its subject, and player.tests has the page's helpers.

    stet prove                                 # proves the claims
    stet test --scripts                        # runs all the tests and test/, and needs Chromium
    stet test site/src/hints.tests             # runs one file's tests

To run one script of test/ alone, use the line for its kind:

    stet build && SITE=site/tmp/site test/back.mjs
    stet build test/desert.stet -o tmp/desert && tmp/desert
    test/javascript.sh

A canyon site is a map in rules/sites.stet. A desert site is drawn by rules/drafts.stet, from the draft
that rules/survey.txt names for it. This wrote that file, in about 20 minutes on four cores:

    stet build tools/survey/main.stet -o tmp/survey && tmp/survey > site/src/rules/survey.txt

The page uses Stet's look, icons, dialog, tabs, toasts, tooltips and shortcuts. The sentence isn't a
toast, since it has to last as long as its position. The page leaves out zoomable, since the game needs
its arrow keys and double taps. It leaves out undo, whose history holds whole positions, and can't be
saved or checked move by move.
