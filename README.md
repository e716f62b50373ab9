# Carve From the Top

A puzzle for the browser. Cut a temple front out of a canyon wall, using the falling rubble as your
only scaffolding. There are eight sites, each with a par to match. It's written in Stet, whose pages
are experimental, and has only been tried in Chromium.

    stet run --watch    # serves it at http://127.0.0.1:8080
    stet prove          # proves the claims
    stet test           # needs Node 22.15 or later, and Chromium

## Playing

Point at a seam or a heap to see where the mason would stand and where the rubble would land, and
click to do it. With a finger, tap once to look and again to do it. With a keyboard, Tab to the
cliff, point with the arrows and press Enter. Z undoes, Y redoes, R starts over and H gives a hint.

## The rules

- A **cut** frees a whole seam. Each block becomes one unit of rubble, lowest block first.
- A unit drops onto the floor in front of the wall, and rolls to the lower neighbor until neither
  is lower. A tie goes to the left, and the picture's edges hold rubble in.
- A **clearing** carts away a whole heap, which is a run of columns that all hold rubble.
- Cuts and clearings are a move each. Walking is free, over rock or rubble, one level up or down at
  a step. She never jumps or falls, and she steps up onto rubble that lands at her feet.
- She works on what she can touch, corners included, but not on what she's standing on. She stands
  as near as she can to where you point, so you choose which side she's left on.
- Rubble against any block of a seam **buries** all of it. Uncut seams cling to the cliff behind
  them, and don't fall when they're undercut.
- A site is won when no waste or rubble hides the carving, and she can walk to her camel.
- Once a site is won, its work is over. No click, tap or key on the cliff makes a move, and neither
  the pointer nor the sentence offers one. It keeps its moves, stars and rubble until you undo, start
  over or reload, and a position that Undo returns to is played as usual. A click while any move is
  playing out, even the winning one, skips to its end.

The brief leaves open what a clearing takes, how far she reaches and when a seam is buried, so those
three rules are this page's own.

Par earns three stars, one move more earns two, and any other win earns one. Hints and Undo cost
nothing. The browser keeps your fewest moves, the last site and the sound switch. A game that's under
way survives a visit to another site, but not a reload.

## What's proved

These hold for any map and any moves, for calls that return. That nothing panics isn't proved.

- No block is lost or made. Waste, rubble and what's been carted away always add up to the waste at
  the start, and a cut carts nothing away.
- A cut frees all of its seam, and no move changes anything else in the wall.
- Rubble never lies more than one level above the next column, and a falling unit always stops.
- She gets to her work by a walk that has a footing at every step, none of which is more than one
  level. She cuts only a seam that she touches from there, and that no rubble covers.
- The search for footholds misses none that she could step to. An order is refused only if the site
  is won, or its work is buried, out of reach or underfoot, and then nothing changes.
- No order changes a won site, and pointing never gives an order that would be refused.
- She always has a footing, and her work never drops her.
- A site counts as won only if it has no waste, no rubble covers the carving, and there's such a
  walk to the camp.
- Recording a win never loses a record or makes one worse.

## What's only tested

- What counts as a footing, and just where each unit comes to rest. Random games are compared with a
  plain model.
- That each site can be won, that par is the fewest moves (by the search that gives the hints, which
  tries every order that pointing can give), and that none can be won without cutting from a heap.
- Which order a pointed spot gives, if any, and that a finished site does count as won.
- The page: its figures and sentences, sample pixels of the picture, the animation, mouse, touch and
  keys, Undo, hints, saving, and that a win lasts through a visit to another site. The tests run the
  sounds, but nobody has listened to them.

## The code

In site/src, rules/ has the rules, the sites and the solver, with no vars or views. Start at
rules/quarry.stet. picture/ paints the canvas, game.stet holds the state, and app.stet lays out the
page. A site is a map in rules/sites.stet, whose waste has to fill a rectangle. Its rock has to be
joined to the floor by the sides of its blocks, so that none looks loose, and a test checks that.

The page uses Stet's look, icons, dialog, tabs, tooltips, shortcuts and undo. It leaves out toasts,
since each message has to last as long as the position that it's about, and zoomable, since the game
needs its arrow keys and double taps.
