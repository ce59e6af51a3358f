# Reviews

## 2027-01-09, at 99f84c6

I tried the built page in Chromium at 1280 by 800: snapping at E and H, Reshape by mouse and by
finger, long scribbles, some 700 random steps with reloads, two tabs, full storage, saved pictures
at the floor's far corner, and links that were full, cut short, out of range or opened one over
another. I timed *Color all* against the version before ribbons had colors, and ran its rules on a
few thousand random designs with ribbons. Nothing panicked. Two bugs turned up, both in *Color all*.

Below, a number such as 0.3 is how far a point is along its edge's arrow, and a pair such as
(977, 380) is a pixel of the window, in the opening view.

### Bugs

Both begin alike. Choose Ribbons, press *Color all*, and take Line. On the large tiles, draw a second
set of ribbons: A 0.3 to C 0.7, D 0.3 to B 0.7, E 0.3 to G 0.7 and H 0.3 to F 0.7. So far the colors
are right.

**1. Ribbons that cross are both gold.**

- Input: then draw B 0.1 to D 0.72, and C 0.1 to A 0.3. These join the two ribbons in a row of tiles
  wherever B meets C.
- Right answer: no gold, and different colors wherever ribbons cross. All ten marks run from an edge
  to the opposite one, so each shape is endless and keeps to its row. That's a ribbon by TICKET.md,
  and README.md says that two ribbons joined within the very same tiles are one. There's no long twig.
- What it did: 1,218 of the 1,698 pieces turned gold, and gold ribbons cross all over the view, as
  near (1110, 640). With *Color all* off, touching those two colors one row each, so they aren't a
  net. F 0.1 to H 0.72 with G 0.1 to E 0.3 goes wrong in the same way.

**2. One untouched ribbon shows two colors in one view.**

- Input: in place of those two lines, draw C 0.1 to A 0.72, and F 0.1 to H 0.3. With Move, drag the
  floor 2,000 pixels to the left.
- Right answer: one paint for the whole shape, that of its direction, as README.md says.
- What it did: one ribbon has 26 gold pieces and 24 coral ones. With *Color all* off, a single touch
  colors all 50, so the page itself takes them for one shape.

### For the owner to decide

1. **Undo can lose a replaced drawing while the page is still open.** The question that's asked says
   "Undo brings yours back, but only until you leave the page." Open the page in two tabs. In the
   first, draw a stroke, choose Ribbons and accept. In the second, touch a ribbon. Now neither tab's
   Undo can reach the drawing, and nothing says so. In a single tab, 200 touches after accepting lose
   it too. Both look deliberate. Should the drawing be kept, or the question promise less?
2. **A twig needn't be long to break the ticket's "must hold".** README.md allows a twig to match a
   parallel ribbon that it crosses, and one stroke of two tiles' length is enough. On Ribbons with
   *Color all*, draw a line from (977, 380) to (1077, 249). It's a twig of one lime ribbon and crosses
   another lime one, so the two look joined. Is that exception acceptable?
3. **Reshape can pull a ribbon away from its twig.** Draw the twig of the ticket's case 6, and slide
   the end on A from 0.72 to 0.95. Every twig becomes a rose shape of one piece. Only joins at an edge
   are promised. Should this kind be kept too?
4. ***Color all* is two to three times slower on some designs,** where the ticket asks for "about as
   quick". On `forks` from `paint.tests`, zoomed right out, it took 1.1 seconds against 0.5. On eight
   sets of those marks it took 8.0 against 4.2, or 1.5 against 0.5 in the opening view. Ribbons, in
   one set or twelve, take about as long as before.

Two more of README.md's gaps behaved as it says, and it has them as settled. A line that stops on a
mark just over an edge isn't joined to it. A touched net is colored 500 tiles away, and bare at 1,000.
I looked for a net or a finite strand that's colored as a ribbon, which it also allows, and found none.
