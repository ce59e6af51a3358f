# Reviews

## 2027-01-09, at 99f84c6

I tried the built page in Chromium at 1280 by 800: snapping at E and H, Reshape by mouse and by
finger, long scribbles, some 700 random steps with reloads, two tabs, full storage, saved pictures
at the floor's far corner, and links that were full, cut short, out of range or opened one over
another. I timed *Color all* against the version before ribbons had colors, and ran its rules on a
few thousand random designs with ribbons. Nothing panicked. Two bugs turned up, both in *Color all*.

Below, a number such as 0.3 is how far a point is along its edge's arrow, and a pair such as
(977, 380) is a pixel of the window, in the opening view.

### Bugs

Both begin alike. Choose Ribbons, press *Color all*, and take Line. On the large tiles, draw a second
set of ribbons: A 0.3 to C 0.7, D 0.3 to B 0.7, E 0.3 to G 0.7 and H 0.3 to F 0.7. So far the colors
are right.

**1. Ribbons that cross are both gold.**

- Input: then draw B 0.1 to D 0.72, and C 0.1 to A 0.3. These join the two ribbons in a row of tiles
  wherever B meets C.
- Right answer: no gold, and different colors wherever ribbons cross. All ten marks run from an edge
  to the opposite one, so each shape is endless and keeps to its row. That's a ribbon by TICKET.md,
  and README.md says that two ribbons joined within the very same tiles are one. There's no long twig.
- What it did: 1,218 of the 1,698 pieces turned gold, and gold ribbons cross all over the view, as
  near (1110, 640). With *Color all* off, touching those two colors one row each, so they aren't a
  net. F 0.1 to H 0.72 with G 0.1 to E 0.3 goes wrong in the same way.

**2. One untouched ribbon shows two colors in one view.**

- Input: in place of those two lines, draw C 0.1 to A 0.72, and F 0.1 to H 0.3. With Move, drag the
  floor 2,000 pixels to the left.
- Right answer: one paint for the whole shape, that of its direction, as README.md says.
- What it did: one ribbon has 26 gold pieces and 24 coral ones. With *Color all* off, a single touch
  colors all 50, so the page itself takes them for one shape.

### For the owner to decide

1. **Undo can lose a replaced drawing while the page is still open.** The question that's asked says
   "Undo brings yours back, but only until you leave the page." Open the page in two tabs. In the
   first, draw a stroke, choose Ribbons and accept. In the second, touch a ribbon. Now neither tab's
   Undo can reach the drawing, and nothing says so. In a single tab, 200 touches after accepting lose
   it too. Both look deliberate. Should the drawing be kept, or the question promise less?
2. **A twig needn't be long to break the ticket's "must hold".** README.md allows a twig to match a
   parallel ribbon that it crosses, and one stroke of two tiles' length is enough. On Ribbons with
   *Color all*, draw a line from (977, 380) to (1077, 249). It's a twig of one lime ribbon and crosses
   another lime one, so the two look joined. Is that exception acceptable?
3. **Reshape can pull a ribbon away from its twig.** Draw the twig of the ticket's case 6, and slide
   the end on A from 0.72 to 0.95. Every twig becomes a rose shape of one piece. Only joins at an edge
   are promised. Should this kind be kept too?
4. ***Color all* is two to three times slower on some designs,** where the ticket asks for "about as
   quick". On `forks` from `paint.tests`, zoomed right out, it took 1.1 seconds against 0.5. On eight
   sets of those marks it took 8.0 against 4.2, or 1.5 against 0.5 in the opening view. Ribbons, in
   one set or twelve, take about as long as before.

Two more of README.md's gaps behaved as it says, and it has them as settled. A line that stops on a
mark just over an edge isn't joined to it. A touched net is colored 500 tiles away, and bare at 1,000.
I looked for a net or a finite strand that's colored as a ribbon, which it also allows, and found none.

## 2027-01-09, a second look, at 6f1e1cd

I left *Color all* to the review above, and tried the built page in Chromium at 1280 by 800 on small
and curled strokes, lines that stop on lizards, *Join them up*, the eraser, and two pointers at once.
Four bugs turned up. The first is rare but freezes the page, and the other three are small.

I found nothing wrong with the keys after the focus is lost, a tab that's frozen or reached by Back
while another draws, a link to a page in a subfolder, Reshape on a scribble, or 150 jumps in one
visit. Calling the rules directly, 24,000 random drags on freehand marks took none out of its tile.
In 1,200 random views of Lizards, Garlands, Wanderers and Lace, a touch on a shape of over 4,000
pieces (564 of them) never left a part bare.

### Bugs

Each begins with bare tiles, in the opening view. A pair such as (185, 235) is a pixel of the window.

**1. Jumping far away in the middle of a stroke freezes the page.**

- Input: put a pen down at (700, 400) and move it to (730, 400). While it's down, tap *Jump far away*
  with a finger, and then move the pen 5 pixels. A finger on the floor with a mouse click on the
  button does the same. With no touch screen, hold the mouse in mid-stroke, and reach the button by
  Tab and Enter. The pen and the finger were Chromium's emulated ones.
- Right answer: the page answers at once, as it does when a second finger on the floor drops a stroke.
- What it did: it stopped answering. In the longest try it was still busy after six minutes, with
  2.3 GB in use, and I gave up. Leaving the page forgets every step of Undo.

**2. A touch misses a line that stops on a lizard's head, and colors one that's clear of its tail.**

- Input: on the large thick tile, draw a lizard from (115, 235) to (255, 235), and a line from
  (236, 195) to (236, 223), which ends on its eye. Touch the lizard on the floor, at (880, 440).
- Right answer: both are colored. README.md joins a line that stops on another mark of its tile, and
  of a lizard's parts it leaves out only the legs.
- What it did: the line stayed bare, and the page said "A lizard of 1 piece."
- The other way round: draw the lizard from (135, 235) to (275, 235), and the line from (85, 235) to
  (124, 235). Bare floor shows between the line and the tail, some 20 pixels of it at the closest zoom.
  The same touch should color the lizard alone. It colored both, as "A lizard of 2 pieces."

**3. A small curled lizard comes out as two eyes with no body.**

- Input: with Lizard, draw a curl 28 pixels across on the large thick tile, through (199, 235),
  (195, 245), (185, 249), (175, 245), (171, 235), (175, 225), (185, 221), (195, 225) and (198, 231).
  At the closest zoom, a curl 88 pixels across on the floor does the same.
- Right answer: a lizard with a tail and a head, as README.md says. A straight stroke of only 14
  pixels there is stretched to 0.29 of a tile's side, to make room for them.
- What it did: a stroke half a side long became a mark 0.03 long, and every thick tile got two eyes
  joined by a sliver. If the curl is closed, the mark has no length, and shows as one white ring.

**4. *Join them up* can add a line that runs out of its tile, where rubbing doesn't erase it.**

- Input: with Line, draw on the large thin tile from (186, 407) to (321, 402), which is E at 0.1.
  Press *Join them up*. Then take Erase, and rub across the new line from (95, 420) to (85, 450).
- Right answer: the line stays on its tile, or at least the rub erases it. The page says "Touch a mark
  or rub over it, and it leaves every tile."
- What it did: the new line starts on H and runs out over G, with about half of it on the next tile.
  The rub did nothing. On the floor, a rub from (638, 392) to (636, 414) crossed two lines and erased
  only the other one. A touch does erase it. After three random strokes, *Join them up* added a mark
  that sticks out of its tile in 140 of 2,000 designs.

### For the owner to decide

Nothing new.
