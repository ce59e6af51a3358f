# Lizards That Never Repeat

Draw on two diamond tiles, and see your marks spread over a Penrose floor that never settles into a
repeat. Fragments of lizard join into hatchlings, rings and long wandering creatures.

It's a web page of HTML and SVG, written in Stet, with no server. Stet's pages are experimental, and
this one has been tried only in Chromium.

## Using it

- **Draw** with Lizard or Line, on the floor or on the two large tiles. A stroke is cut at each edge
  that it crosses. A lizard gets a tail where you begin and a head where you stop, unless that end
  is pulled to an edge. With either, it's made at least 0.29 of a tile's side long, so a small curl
  comes out straight.
- **Join.** Each edge says which edges it meets, and pressing a pair lights it up on the floor. A
  white ring shows where a neighbor's line ends, and a stroke that comes near is pulled to it.
  *Join them up* adds whatever marks are missing, each within its tile.
- **Touch** a line to color its whole shape, and touch it again to wash it. *Color all* colors the
  rest: ribbons by the way that they run, and other shapes by their length.
- **Reshape** (R) changes a mark that's already drawn, on the floor or on a large tile. Touch a mark
  to choose it, and drag its body to bend it, or an end to move that. A joined end slides along its
  edge, and takes the ends that it's joined to. Any other end goes anywhere in its tile, and settles
  as a stroke's does. Pick an ink for the chosen mark, or press *Turn round* to reverse a lizard.
- **Move** with the Move tool, the right button or two fingers, and scroll or pinch to zoom. You can
  jump far away, or see the larger diamonds that the floor was cut from.
- **Save view** gives a PNG, an SVG, or a link that holds the whole design. The browser also keeps
  your work between visits. Press `?` for the keys.

```sh
stet run --watch                  # serves it at http://127.0.0.1:8080
stet prove --thorough
stet test --thorough --scripts    # needs Chromium and node
stet release                      # writes the site to site/dist
```

## The rules that it keeps

**Every tile of one kind carries exactly the same marks, turned with the tile.** A design has one
list of marks, each in its kind's own coordinates, so there's nowhere to keep a mark for one tile.
Heads, tails and legs depend on the mark alone. Only color differs from tile to tile. That the page
puts them on every tile, turned to fit, is tested and not proved.

**A loose end is snapped only to an edge that really occurs beside it.** Penrose's arrows allow eight
pairs of edges, but only seven occur: E never meets H. The rule is about kinds of edge. A mark is on
every tile of its kind, so an end on A may be pulled toward a mark on E, though the tile beside it
here is a thick one.

- Proved: the table of edges that meet is exactly the pairs found on a patch of the real floor.
- Proved of the marks that a stroke makes, on the floor or on a large tile: an end on an edge is
  level with the nearest match in reach, and if there's none, it's where the pen put it, clear of
  the corners. A loose end heeds only the edges that meet its own. A line that crosses from tile to
  tile heeds those that meet either side, and its two ends there meet each other. A pen that stops
  inside a tile is pulled to its nearest edge if the matching point is within reach. The stroke's
  own earlier ends count as matches, so one stroke from A to D closes into a ring.
- Proved: no end that's kept was moved to a point where nothing meets it, even if the tiles fill up
  partway through the stroke. While there's room, a stroke on the floor loses nothing but a scrap at
  either end. The points that get a white ring are just those where a neighbor's line ends and
  nothing carries it on.
- Tested: no other pair occurs elsewhere on the floor. The proofs start from where a stroke was
  found to cross each edge. Finding that, measuring from the pen to an edge, the reach, the room
  left at a corner, a lizard's least length and the curve between a mark's ends are only tested.

**Panning away and back shows the same floor.** Positions are whole numbers, so nothing drifts.

- Proved: the tiles found for any area are exactly those of one fixed floor that are anchored there.
- Tested: that floor has the same tiles as de Bruijn's pentagrid, which subdivides nothing, in
  patches out to its far corners. It has no gaps or overlaps, and no short slide takes it onto
  itself. The camera and the drawing are only tested, against the pentagrid too.

**Touching a line colors its whole connected shape.** Marks are joined if they end at the same point
of an edge, or if a plain line stops on another mark of its tile. Marks that only cross pass over and
under. A touch takes the piece that shows under the pointer, legs and all, or else the nearest one.

A line that stops joins a lizard just when its round end touches the head, body or tail as they're
drawn, eyes and all. That goes for saved designs too. It doesn't join a mark of the next tile, a
lizard's leg, or the dark rim round a mark. One that stops on a mark at an edge only crosses it once
something carries the line on, as *Join them up* does.

- Proved: every piece of a creature that's found is joined to the touched one, by some way from
  piece to piece. If it's reported as whole, it has every piece that any of its own runs into. If
  not, that still holds of its pieces that are in view.
- Proved: a color that a piece gets from touches is that of a touch on its own shape. It never stops
  or changes where two pieces in view run into each other. The latest touch on a shape shows on the
  touched piece, and on all of the shape if that was found whole.
- Proved: every saved color names a mark that exists on its tile. Erasing a mark drops just the
  touches on that mark, and each other one stays on its own tile and mark.
- Tested: when a line counts as stopping on a mark, which for a lizard is compared with its picture.
  So are that a piece runs back into any that runs into it, that a small creature is reported as
  whole, how far an endless one is followed, which piece is under the pointer, the colors of *Color
  all*, and laying the colors on the page.

**Under *Color all*, ribbons that cross have different colors.** A ribbon is any shape that goes on
without end, and always leaves a tile by the edge opposite the one that it came in by. A twig that
stops on a ribbon and leads nowhere else is part of it. Ribbons run in five directions, and each
direction has one of the five paints other than gold. Those that run through the very same tiles
share a color, and so may a twig and a ribbon that it crosses. That's under *Limits*, with how far a
shape is followed. Within those, an untouched ribbon has its direction's paint all along it.
Any other shape is colored by its length, and is gold if it has over 200 pieces. *Color all* never
changes a color that comes from a touch, and a touch on one ribbon changes no other.

- Proved: *Color all* keeps every color that comes from a touch.
- Proved: a straight row of tiles has one direction all along it, and two rows that cross have
  different paints set aside for them. No proof says that a ribbon is given its row's paint.
- Tested: which color *Color all* gives to any shape, and so that crossing ribbons really differ. That
  includes telling ribbons and their twigs from other shapes, and giving a shape just one color. These
  are compared with a plain floor, on drawn and random designs, among them ribbons that are joined or
  branch within their row. The page, saved pictures and links are tested too.

**What the page shows decides what a touch does.** If the line shows the chosen color from an earlier
touch, wherever that was made, its shape is washed throughout the view, at any zoom and after any
panning, and no older color comes back there. Otherwise its shape takes the chosen color. Color that
comes only from *Color all* doesn't count. Either way it's one step to undo, and a shape that isn't
joined to it never changes color.

- Proved: a shape that isn't joined to the touched one keeps all of its saved touches, in order, and
  gains none. Of the pieces that were found to be the shape, a wash leaves none with a saved touch,
  and coloring leaves none with a saved touch of another color. The touched piece then shows its new
  color. Only a full design refuses a touch, and then nothing changes.
- Tested: that a wash finds every touch whose color reaches the view, that an endless shape which
  wasn't touched shows just what it did before, and Undo. After random touches on nets, ribbons,
  rings and doodles, every piece in view is compared with a plain floor that has no limits on
  following, and joins ends by where they are.

**Coloring stays quick, and a reload shows the same colors.** The page remembers each touch's *trail*,
the pieces that it found joined to it, until the marks change. So a touch follows only its own shape.

- Proved: a remembered trail is just what following it again would find, and all that's proved
  above about touches holds whichever trails are remembered.
- Tested: after random touches, strokes, erasing, Undo and panning, the colors and what a touch does
  are the same as with nothing remembered. With up to 300 ribbons colored, a touch and its Undo and
  Redo take at most a second longer than with none.

These are the seconds that the page worked, in headless Chromium at 1280 by 800 on a four-core
machine. `test/ribbons.mjs` measures them. Ribbons that are far apart were touched up to some 1,500
tiles from the view.

| With Ribbons | None colored | 300 nearby | 300 far apart |
|-|-:|-:|-:|
| Coloring or washing one | 0.05 | 0.2 | 0.3 |
| Undo or Redo of that | 0.02 | 0.04 | 0.04 |
| A visit | 0.07 | 1.3 | 2.1 |
| A stroke, or its Undo | 0.03 | 1.3 | 2.0 |
| Erasing a mark, which cuts the ribbons short | 0.01 | 0.03 | 0.06 |
| Undo of that | 0.02 | 1.3 | 2.0 |
| A drag of 300 pixels | 0.02 | 0.04 | 0.8 |
| Each move while an end slides | 0.01 | 0.02 | 0.02 |
| Letting go of that end | 0.01 | 1.6 | 2.6 |

**Reshaping never parts two ends that are joined at an edge.** An end is joined if another is at the
same point of its edge, or of an edge that meets it. Only the chosen mark changes, and those whose
ends slide with it. Marks keep their number and order, and every touch stays on its tile and mark. A
dragged end is pulled only toward an edge that meets its own, or that of an end that moves with it,
and never toward where one of those used to be. A mark stays within its tile, and stops short of
becoming too small. A drag, an ink or a turn is one step to undo, unless it changes nothing. Escape,
a second finger or any other change to the design drops a drag.

- Proved of every drag, ink and turn: two ends that were joined at an edge still are, though a line
  that stops on a mark can come off it. The marks keep their number, order and kinds of tile, and the
  touches are unchanged. An ink or a turn changes one mark. A drag moves no end but the held one and
  those that slide with it, and changes no mark but theirs and the held one.
- Proved: ends that slide all land on one point, each on its own edge. That's level with the nearest
  end in reach that stays put and would meet one of them, or else it's where they were dropped,
  clear of the corners. Any other end settles by the rule for a stroke's end, heeding every end but
  itself. These proofs don't say that an end is dropped where the pointer lets go, or moves at all.
- Tested: that a drag follows the pointer unless a mark would be too small, and where it stops then.
  So are which mark and which part of it a press takes, the reach, the room left at a corner, the
  curves and their staying within the tile, and all that the page does: choosing, showing a drag on
  every tile, dropping it, and Undo. With 300 ribbons colored, each move of a drag takes at most a
  tenth of a second longer than with none.

**Nothing replaces your own work until you say yes.** Clear, each pattern, *Surprise me* and a link
all ask first. Declining, or Escape, changes nothing, and accepting is one step to undo. Undo goes
back 200 steps, and forgets them when you leave the page or another tab changes the design. Your own
work is any design with a mark, unless its marks and touches are exactly those of the opening floor,
of a ready-made pattern, or of the latest *Surprise me* in this visit. *Color all* and the view don't
count, and a link that holds the present design doesn't ask.

- Proved: a design counts as your own if it has a mark that none of those designs has, or if it has
  touches and isn't the opening floor. The check before replacing passes only if you say yes, or if
  a design was found not to be your own. Drawing, erasing, reshaping, a touch and replacing are the
  only things that add a step to undo.
- Tested: that the page judges the present design, replaces it only if that check passes, and changes
  nothing if you decline. So is the rest of what counts as your own.

**Rubbing erases any line or lizard's body that it passes over,** even where that sticks out of its
tile. A saved mark that sticks out keeps its form. One that *Join them up* adds has its curve within
its tile, though a leg may reach over. This is only tested: random rubs against the picture, and the
marks that are added for an end at every point of every edge.

**A jump of the view never freezes the page or changes your design.** *Jump far away*, *Back to the
middle* and a link's view drop any stroke, rub, drag or touch that's under way on the floor. This is
only tested, with every tool and each of those jumps.

**Any view can be saved.** This is only tested. A PNG and an SVG file are each compared with the
page's own elements at some 3,500 points, in the middle of the floor and far out. Points right on a
border between two colors are left out.

Apart from those on asking, the proofs are about `site/src/rules/`. They cover calls that return.
They don't show that no number overflows. That the page calls those rules in the right order, with
the right values, is only tested. A design from a link or from storage is checked as it's read, and
refused if it breaks a limit or names a missing mark.

## Limits

- The floor isn't truly endless. You can travel 400,000 tiles each way from the middle.
- A design holds 48 marks and 300 touches. With most of those marks, or with *Color all* and the view
  far out, a repaint can take a few seconds. Each move of a drag with Reshape is a repaint.
- Undo goes back 200 steps, and forgets them all when you leave the page or another tab changes the
  design. So a drawing that you replaced can be lost while the page is still open, though the question
  says only "Undo brings yours back, but only until you leave the page."
- Reshape keeps only the joins at edges. It can pull a ribbon off its twig, or any mark off a line that
  stops on it, and then they're separate shapes.
- The page remembers trails of 3 million pieces in all, in about 400 MB, and follows any others again
  each time. Ribbons always fit. With hundreds of touches far apart on one net or tangle, a touch on
  it can take from two to ten seconds.
- Some creatures never end, and some rings have many thousands of pieces. One is followed through
  all that's in view and through 4,000 pieces outside it, so a part that's joined on only by a longer
  way round isn't colored or washed with it. That left part of the view bare in 5 of 500 random
  doodles, and in none of the ready-made patterns.
- Which parts are within that limit depends on where the touch was made. So when an endless shape is
  colored again from another spot, a part that's joined on by a long way round can lose the color
  that it had, and be left bare. In 9,600 random touches on doodles that happened four times, each
  time to a few pieces just outside the view.
- A touch's color reaches a view only if it gets there within those 4,000 pieces, which on a plain
  net is some hundreds of tiles. A touch that's too far off for that may be left as it is when its
  shape is colored or washed, so its color can still be there when you go back.
- *Color all* can't follow a shape for ever. Marks that make only ribbons along some forty sample rows
  of tiles are taken to make them everywhere. Otherwise a shape is a ribbon if it stays one for 2,000
  tiles each way, so one that first ends or branches beyond that is colored as a ribbon here, and a
  join that's beyond it isn't seen. Twigs of over 200 pieces at one spot make a shape gold.
- A twig has its ribbon's paint, so it matches any ribbon running the same way that it crosses, and
  the two look joined. A twig that's two tiles long can do so.
- *Color all* takes about 0.1 seconds on Ribbons, or 0.3 with the view far out. Where the same marks
  make ribbons in some rows and not in others, each is followed, which takes two or three times as long.
  So does a net of ribbons that share a row. With 48 such marks it can take 1.5 seconds, or up to eight
  with the view far out.
- Drawing and dragging need a pointer. The keyboard can move, color, erase and choose a mark.

## Where the brief was silent

- An end that stops right by an edge with nothing to meet is put on that edge, for a later mark to
  join. That can take a line's end just past the tip of a tail, and then the two aren't joined.
- A stroke that only just overshoots an edge ends on it, as a loose end of the tile that it came
  from.
- A twig may run over several tiles, or lead back to its own ribbon. Two ribbons that are joined within
  the very same tiles are one ribbon, and a branch that keeps to those tiles is part of it, and no
  twig. Two that are joined only by way of other tiles are a net.
- A twig isn't told apart from a ribbon that runs the same way as its own. Each ribbon crosses all
  those of the other four directions, so that would take at least ten paints.
- A lizard's stroke of under 0.29 of a side is stretched the way that it was drawn, even if the tip
  then hangs over an edge. A longer one that's straightened, such as a curl, stays within its tile.
- A colored creature is drawn over the bare ones that it crosses.
- Zooming, an arrow key and resizing the window aren't jumps, so a stroke goes on through them. One on
  a large tile goes on through a jump too.
- Pressing on a large tile with Color or Move picks up Lizard.
- Rubbing erases a lizard only where the eraser passes over its head, body or tail, and not a leg.
- If creatures of two colors become joined, the later color covers both.
- A saved picture leaves out the guides: the white rings, the lit edges, the larger diamonds, and a
  chosen mark's highlight and handles.
- With Reshape, a drag that begins on bare ground moves the floor, and keeps the chosen mark. Escape
  during a drag drops it and lets the mark go too.
- A chosen mark stays chosen through Undo and Redo, for as long as it's in the design. Inking it
  doesn't change the pen's ink. With none chosen the paints show, and picking one takes up Color.
- A mark that's chosen on the floor is highlighted on that one tile, and on its large tile. One that's
  chosen on its large tile is highlighted only there.
- A mark is too small if it reaches less than 0.12 of a tile's side from its ends, or 0.2 if it has
  a head or a tail. One that was drawn smaller can't shrink further. This outranks a pull, so ends
  aren't joined if that would leave any of their marks too small.
- On a phone that's held upright, *Edges that meet* is a row of pairs without their pictures.

## The code

- `site/src/rules/` has the floor, the edges, strokes, snapping and creatures, with no vars or views.
  Begin with `floor.stet`, `edges.stet` and `snap.stet`. The claims that span a whole stroke are in
  `stroke.stet`, and those that span a whole touch are in `touching.stet`. `trails.stet` follows
  creatures in Wasm, and remembers them. `reshaping.stet` has the claims on Reshape, and leaves joined
  ends to `sliding.stet` and curves to `bending.stet`. `ribbons.stet` gives a ribbon its direction, and
  `strands.stet` finds which creatures are ribbons. `anatomy.stet` has the shape that a mark is drawn
  in, which the picture, joining and rubbing all go by.
- `site/src/picture/` turns marks into SVG paths, for both the page and the saved files, and finds
  which one shows under the pointer.
- The other files in `site/src/` are the page's state and views.

It uses Stet's look, icons, gestures, undo, menus, dialog, toasts, tooltips and shortcuts. It leaves
out extra/zoomable, which is for a picture that has edges.
