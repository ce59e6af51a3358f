# Lizards That Never Repeat

This is a page for people who like patterns. You draw on two diamond tiles, and your marks spread
over a Penrose floor that never settles into a repeat. Fragments of lizard join into hatchlings,
rings and long wandering creatures, which you can color and save.

It's made of HTML and SVG, is written in Stet, and has no server. Stet's pages are experimental, and
this one has been tried only in Chromium.

## Running it

```sh
stet run --watch                  # serves it at http://127.0.0.1:8080
stet prove --thorough             # proves the claims
stet test --thorough --scripts    # runs the tests, which need Chromium and node
stet release                      # writes the site to site/dist
```

### A first drawing

1. Open the page and press *Clear*. The tiles are now bare, and Lizard is in hand.
2. Find the upper of the two large tiles on the left. Drag straight down across it, from just above
   the middle of edge A to just below the middle of edge D. A piece of lizard appears on every thick
   tile, and the page says "Loose ends wait at 2 points."
3. Press *Join them up*. The thin tile gets a piece too, and the lizards close into rings.
4. Click the small ring in the middle of the floor. It turns coral, and the page says "A ring of 5
   pieces."
5. Press *Save view* and choose *PNG picture*. Your browser saves `lizards.png`.

*Patterns* has ready-made designs, and `?` lists the keys. To get about, drag with Move, the right
button or two fingers, and scroll or pinch to zoom. The buttons on the right jump far away, and show
the larger diamonds that the floor was cut from.

## The words used here

- A **mark** is a lizard or a plain line on one kind of tile, thick or thin. A **piece** is a mark
  as it appears on one tile of the floor. Lengths are measured in sides of a tile.
- A **creature** is a piece and all that's joined to it, whether those are lizards or lines. The
  page sometimes calls it a shape.
- A **touch** is a click or a tap. One that colors a creature is saved, and the marks and those
  touches make up the **design**.
- A **row** is a chain of tiles that goes from each edge to the opposite one. Rows run in five
  directions.
- A **ribbon** is a creature that goes on without end along one row, and never doubles back. A
  **twig** is a short side branch on a ribbon.
- A **net** is an endless creature that branches over many rows.

## The rules

### The floor

Every tile of one kind carries exactly the same marks, turned with the tile. Heads, tails and legs
depend on the mark alone, and only color differs from tile to tile. Panning away and back shows the
same floor.

*Jump far away*, *Back to the middle* and a link's view drop any stroke, rub, drag or touch that's
under way on the floor, so a jump never freezes the page or changes the design. A stroke goes on
through zooming, an arrow key or resizing, and one on a large tile goes on through a jump too.

### Drawing and erasing

You draw with Lizard or Line, on the floor or on a large tile. Pressing on a large tile with Color
or Move picks up Lizard. A stroke is cut into a mark at each edge that it crosses, but one that only
just overshoots an edge ends on it, as a loose end of the tile that it came from.

A loose end is snapped only to an edge that really occurs beside it. Seven pairs of edges meet. The
arrows would allow E and H too, but those never do. The rule is about kinds of edge, so an end on A
may be pulled toward a mark on E though the tile beside it here is thick. Each edge says which it
meets, and pressing a pair under *Edges that meet* lights it up on the floor. An upright phone shows
the pairs without their pictures.

A white ring shows where a neighbor's line ends, and a stroke that comes near is pulled to it. An
end that stops right by an edge with nothing to meet is put on that edge, for a later mark to join.
*Join them up* adds whatever marks are missing. Each has its curve within its tile, though a leg may
reach over.

A lizard gets a tail where you begin and a head where you stop, unless that end is on an edge. With
either, it's drawn at least 0.29 long. A shorter stroke is stretched the way that it went, even if
the tip then hangs over an edge. A longer one that would come out too short, such as a small curl,
is laid straight within its tile.

Rubbing with Erase removes any line that it passes over, and any lizard whose head, body or tail it
passes over, even where that sticks out of its tile. A leg doesn't count.

### What's joined

Marks are joined if they end at the same point of an edge, or if a plain line stops on another mark
of its tile. Marks that only cross pass over and under.

A line stops on a lizard just when its round end touches the head, body or tail as they're drawn,
eyes and all. It doesn't join a leg, the dark rim round a mark, or a mark of the next tile. Being
put on an edge can take its end just past the tip of a tail, and then the two aren't joined. A line
that stops on a mark at an edge only crosses it once something carries the line on.

### Coloring by touch

A touch takes the piece that shows under the pointer, legs and all, or else the nearest one. If that
shows the chosen paint from an earlier touch, wherever that was made, its creature is washed
throughout the view, and no older color comes back there. Otherwise its whole creature takes the
paint. Color from *Color all* doesn't count, and no other creature ever changes color.

If creatures of two colors become joined, the later color covers both. A colored creature is drawn
over the bare ones that it crosses. A reload shows the same colors.

### Color all

*Color all* colors the rest of the floor, and never changes a color that comes from a touch. Each
ribbon gets the paint of its direction, which is never gold, so untouched ribbons that cross have
different colors. Any other creature is colored by its length, and is gold if it has over 200
pieces.

Ribbons in one row share a color. Two that are joined within their row are one ribbon, and a branch
that keeps to the row is part of it, however long it is. Two that are joined only by way of other
tiles are a net.

A twig is part of its ribbon and has its paint. It may run over several tiles or lead back to its
own ribbon, but it leads nowhere else, and twigs of over 200 pieces at one spot make the creature
gold. A twig that's two tiles long can cross a ribbon that runs the same way as its own, and the two
then look joined. Telling them apart would take at least ten paints.

### Reshaping

With Reshape, you touch a mark to choose it, and drag its body to bend it or an end to move that.
You can also pick its ink, which leaves the pen's alone, or press *Turn round* to reverse a lizard.
With no mark chosen the paints show, and picking one takes up Color. A drag on bare ground moves the
floor and keeps the choice. A mark that's chosen on the floor is highlighted on that tile and on its
large tile, and one that's chosen on its large tile is highlighted only there.

Reshaping never parts two ends that are joined at an edge, which is to say at the same point of one
edge or of two that meet. Such an end slides along its edge, and takes the others with it. Any other
end goes anywhere in its tile, and settles as a stroke's does. An end is pulled only toward an edge
that meets its own or that of an end that moves with it, and never toward where one of those used to
be. Other joins aren't kept, so a mark can be pulled off a line that stops on it, or a ribbon off
its twig.

A reshaped mark stays within its tile. It stops short of reaching less than 0.12 from its ends, or
0.2 if it has a head or a tail, and one that was drawn smaller can't shrink further. That outranks a
pull, so ends aren't joined if any of their marks would be too small.

A second finger or any other change to the design drops a drag. Escape drops it and lets the mark
go.

### Undo, and replacing a design

A stroke, an erasure, a touch, a drag, an ink, a turn and a replacement are each one step to undo,
unless they change nothing. A chosen mark stays chosen through Undo and Redo while it's in the
design. Undo goes back 200 steps, and forgets them all when you leave the page or another tab
changes the design. So a replaced drawing can be lost while the page is still open, though the
page's question says only "Undo brings yours back, but only until you leave the page."

*Clear*, each pattern, *Surprise me* and a link all ask before they replace your own work.
Declining, or Escape, changes nothing. Your own work is any design with a mark, unless it's exactly
the opening floor, a ready-made pattern, or the latest *Surprise me* of this visit. *Color all* and
the view don't count, and a link that holds the present design doesn't ask.

### Saving

The browser keeps your work between visits. *Save view* saves any view as a PNG, an SVG, or a link
that holds the whole design. A picture leaves out the white rings, the lit edges, the larger
diamonds, and a chosen mark's highlight and handles. A design from a link or from storage is refused
if it breaks a limit or names a missing mark.

## Limits

- You can travel 400,000 tiles each way from the middle.
- A design holds 48 marks and 300 touches.
- Drawing and dragging need a pointer. The keyboard can move, color, erase and choose a mark.
- A creature is followed through all that's in view and through 4,000 pieces outside it, starting
  from the touch. That has three effects on one that's endless or very long.
  - A part that's joined on only by a longer way round isn't colored or washed with it. That left
    part of the view bare in 5 of 500 random doodles, and in no ready-made pattern.
  - Such a part can lose its color when the creature is colored again from another spot. That
    happened in 4 of 9,600 random touches, to a few pieces just outside the view.
  - A touch's color reaches only some hundreds of tiles over a plain net. A touch that's farther off
    may be left as it is by coloring or washing, so its color can still be there when you go back.
- *Color all* takes marks that make only ribbons along some forty sample rows to make them
  everywhere. Otherwise a creature is a ribbon if it stays one for 2,000 tiles each way, and an end,
  a branch or a join beyond that isn't seen.

## What's proved, and what's only tested

The proofs are about `site/src/rules/`, apart from those on asking and on Undo. They cover calls
that return, and don't show that no number overflows. That the page calls the rules in the right
order, with the right values, is only tested.

**The floor.** It's proved that the tiles found for any area are exactly those of one fixed floor,
and that the table of edges that meet is exactly the pairs on a patch of it.

It's only tested that no other pair occurs elsewhere, that the floor has no gaps, overlaps or short
repeats, and that the page puts the marks on every tile, turned to fit. The floor, the camera and
the drawing are compared with de Bruijn's pentagrid, which makes the same floor in another way.

**Strokes.** These things are proved.

- An end on an edge is level with the nearest match in reach, counting the stroke's own earlier
  ends. With no match, it's where the pen put it, clear of the corners.
- A loose end heeds only the edges that meet its own. A crossing heeds those that meet either side,
  and its two ends meet each other. A pen that stops inside a tile is pulled to its nearest edge if
  the matching point is within reach.
- No end that's kept was moved to where nothing meets it, even if the tiles fill up partway. While
  there's room, a stroke on the floor loses nothing but a scrap at either end.
- White rings are just where a neighbor's line ends and nothing carries it on.

Finding where a stroke crosses each edge, measuring from the pen to an edge, the reach, the room at
a corner, a lizard's least length, the curves, *Join them up* and rubbing are only tested.

**Touches.** These things are proved, whatever the page remembers from earlier touches.

- Every piece that's found for a creature is joined to the touched one. Nothing that a piece runs
  into is missing if that piece is in view, or if the creature is reported as whole.
- A color that a piece gets from touches is that of a touch on its own creature, and never stops or
  changes where two pieces in view run into each other. The latest touch on a creature shows on the
  touched piece, and on all of the creature if that was found whole.
- Among the pieces that were found, a wash leaves no saved touch, and coloring leaves none of
  another color. Other creatures keep their touches, in order, and gain none. Only a full design
  refuses a touch, and then nothing changes.
- Every saved touch names a mark that exists on its tile. Erasing a mark drops just the touches on
  it, and the others stay on their own tiles and marks.

It's only tested when a line stops on a mark, which piece is under the pointer, that joins run both
ways, that a small creature is reported as whole, and how far an endless one is followed. So is that
a wash finds every touch whose color reaches the view, and that an untouched endless creature shows
what it did before. After random touches, every piece in view is compared with a slow, plain model.

**Color all.** It's proved that it keeps every color from a touch, that a row has one direction, and
that rows which cross have different paints set aside for them.

Which color any creature gets is only tested, against the same model. That includes telling ribbons
and twigs from other creatures, and so that crossing ribbons really differ.

**Reshaping.** These things are proved.

- Ends that were joined at an edge still are. Marks keep their number, order and kinds of tile, and
  the touches are unchanged.
- An ink or a turn changes one mark. A drag moves only the held end and those that slide with it,
  and changes only their marks and the held one.
- Ends that slide all land on one point, each on its own edge. That's level with the nearest end in
  reach that stays put and would meet one of them, or else where they were dropped, clear of the
  corners. Any other end settles as a stroke's does, heeding every end but itself.

No proof says that an end follows the pointer, or moves at all. That's only tested, as are the least
size, what a press takes hold of, the curves and their staying within the tile.

**Replacing.** It's proved that a design is your own if it has a mark that isn't in the opening
floor, a pattern or the latest surprise, or if it has touches and isn't the opening floor. It's
proved that the check before replacing passes only if you say yes or the design was found not to be
your own, and that only drawing, erasing, reshaping, a touch and replacing add a step to undo.

It's only tested that the page makes that check on the present design and obeys it. So is the rest
of what counts as your own.

**Everything else** is only tested, including Undo, jumps, links and saved pictures. Each kind of
picture is compared with the page at some 3,500 points, leaving out those on a border of two colors.

## Speed

With up to 300 ribbons colored, a touch and its Undo and Redo take at most a second longer than with
none, and each move of a drag with Reshape at most a tenth of one. `test/ribbons.mjs` checks that,
and prints its times. These were measured in Chromium at 1280 by 800, on four cores.

- With 300 ribbons colored, a touch takes up to 0.3 seconds and a pan up to 0.8. A visit or a change
  to the marks takes up to 2.6, since every colored creature is followed again.
- The page remembers 3 million of the pieces that it has followed, in about 400 MB, which is always
  enough for ribbons. With hundreds of touches far apart on one net or tangle, a touch can take 2 to
  10 seconds.
- *Color all* takes about 0.1 seconds on Ribbons, or 0.3 with the view far out. It takes two or
  three times as long where marks make ribbons in only some rows, or a net of ribbons that share a
  row. With 48 such marks it can take 1.5 seconds, or 8 with the view far out.
- With nearly 48 marks, or with *Color all* and the view far out, a repaint can take a few seconds.
  Each move of a drag with Reshape is a repaint.

## The code

- `site/src/rules/` has the rules, with no vars or views. Begin with `floor.stet`, `edges.stet` and
  `snap.stet`, and go on to `stroke.stet`, `touching.stet`, `color_all.stet` and `reshaping.stet`.
- `site/src/picture/` turns marks into SVG paths, and finds which one shows under the pointer.
- The other files in `site/src/` are the page's state and views. `AGENTS.md` says where each job is.

The page uses Stet's look, icons, gestures, undo, menus, dialog, toasts, tooltips and shortcuts. It
leaves out extra/zoomable, which is for a picture that has edges.
