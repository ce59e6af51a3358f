# Lizards That Never Repeat

Draw on two diamond tiles, and see your marks spread over a Penrose floor that never settles into a
repeat. Fragments of lizard join into hatchlings, rings and long wandering creatures.

It's a web page of HTML and SVG, written in Stet, with no server. Stet's pages are experimental, and
this one has been tried only in Chromium.

## Using it

- **Draw** with Lizard or Line, on the floor or on the two large tiles. A stroke is cut at each edge
  that it crosses. A lizard gets a tail where you begin and a head where you stop, unless that end
  is pulled to an edge.
- **Join.** Each edge says which edges it meets, and pressing a pair lights it up on the floor. A
  white ring shows where a neighbor's line ends, and a stroke that comes near is pulled to it.
  *Join them up* adds whatever marks are missing.
- **Touch** a line to color its whole shape, and touch it again to wash it. *Color all* colors the
  rest by their length.
- **Move** with the Move tool, the right button or two fingers, and scroll or pinch to zoom. You can
  jump far away, or see the larger diamonds that the floor was cut from.
- **Save view** gives a PNG, an SVG, or a link that holds the whole design. The browser also keeps
  your work between visits. Press `?` for the keys.

```sh
stet run --watch                  # serves it at http://127.0.0.1:8080
stet prove --thorough
stet test --thorough --scripts    # needs Chromium
stet release                      # writes the site to site/dist
```

## The rules that it keeps

**Every tile of one kind carries exactly the same marks, turned with the tile.** A design has one
list of marks, each in its kind's own coordinates, so there's nowhere to keep a mark for one tile.
Heads, tails and legs depend on the mark alone. Only color differs from tile to tile. That the page
puts them on every tile, turned to fit, is tested and not proved.

**A loose end is snapped only to an edge that really occurs beside it.** Penrose's arrows allow eight
pairs of edges, but only seven occur: E never meets H.

- Proved: the table of edges that meet is exactly the pairs found on a patch of the real floor. The
  end that a loose one is pulled toward is on such an edge, and is the nearest one within reach. If
  there's one within reach, it is found.
- Tested: no other pair occurs elsewhere on the floor. Cutting a stroke into marks, and moving their
  ends to the points that were found, is only tested too.

**Panning away and back shows the same floor.** Positions are whole numbers, so nothing drifts.

- Proved: the tiles found for any area are exactly those of one fixed floor that are anchored there.
- Tested: that floor has no gaps or overlaps, and no short slide takes it onto itself. The camera
  and the drawing are only tested.

**Touching a line colors its whole connected shape.** Marks are joined if they end at the same point
of an edge, or if a plain line stops on another mark. Marks that only cross pass over and under.

- Proved: when a creature is reported as whole, it has the piece that was touched and every piece
  that's joined to any of its own. Every saved color names a mark that exists on its tile.
- Tested: it has no other pieces, which is compared with a slow search by position. Which marks count
  as joined, that a small creature is reported as whole, creatures that don't end, laying on the
  color, and keeping it on the right marks after an erasure are only tested.

**What the page shows decides what a touch does.** If the line shows the chosen color from an earlier
touch, wherever that was made, its shape is washed throughout the view, at any zoom and after any
panning, and no older color comes back there. Otherwise its shape takes the chosen color. Color that
comes only from *Color all* doesn't count. Either way it's one step to undo, and a shape that isn't
joined to it never changes color.

- Proved: of the pieces that were found to be the shape, a wash leaves none with a saved touch, and
  coloring leaves none with a saved touch of another color. Saved touches on all other pieces stay as
  they were.
- Tested: finding those pieces, the colors that the view then shows, and Undo. Random touches on nets,
  ribbons, rings and doodles are compared with what the view showed before.

The proofs cover calls that return. They don't show that no number overflows. Of a PNG file, the tests
check only its size and that it changes with the colors.

## Limits

- The floor isn't truly endless. You can travel 400,000 tiles each way from the middle.
- A design holds 48 marks and 300 touches. With most of those marks, or with *Color all* and the view
  far out, a repaint can take a second or more. Each touch on a shape that never ends adds to that:
  with forty of them far apart, a visit or a touch takes about ten seconds.
- Some creatures never end. One is followed through all that's in view and through 4,000 pieces
  outside it, so a part that's joined on only by a longer way round isn't colored or washed with it.
- A touch's color reaches a view only if it gets there within those 4,000 pieces, which on a plain
  net is some hundreds of tiles. A touch that's too far off for that may be left as it is when its
  shape is colored or washed, so its color can still be there when you go back.
- Drawing needs a pointer. The keyboard can move, color and erase.

## Where the brief was silent

- "Occurs beside it" is about kinds of edge. Since a mark is on every tile of its kind, an end may be
  pulled to meet a mark that's beside that edge elsewhere on the floor, though not at this spot.
- An end that stops right by an edge with nothing to meet is put on that edge, for a later mark to
  join.
- If creatures of two colors become joined, the later color covers both.
- A saved picture leaves out the guides: the white rings, the lit edges and the larger diamonds.
- A link asks before it replaces a drawing of your own.

## The code

- `site/src/rules/` has the floor, the edges, strokes, snapping and creatures, with no vars or views.
  Begin with `floor.stet`, `edges.stet` and `snap.stet`.
- `site/src/picture/` turns marks into SVG paths, for both the page and the saved files.
- The other files in `site/src/` are the page's state and views.

It uses Stet's look, icons, gestures, undo, menus, dialog, toasts, tooltips and shortcuts. It leaves
out extra/zoomable, which is for a picture that has edges.
