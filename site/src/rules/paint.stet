// Color that's laid over whole creatures.
import ./creatures { Creature, Joints, Piece }
import ./grid { Area }
import ./marks { Mark }
import ./tile { Tile }

pub table Paint | label: Str | color: Literal {
  gold          | "Gold"     | "#ffc94d"
  coral         | "Coral"    | "#ff7657"
  rose          | "Rose"     | "#ff86c2"
  violet        | "Violet"   | "#b596ff"
  sky           | "Sky"      | "#5ccfff"
  lime          | "Lime"     | "#b9f25c"
}

// Only the piece that was touched is remembered. So the color spreads to whatever is joined on
// later.
pub data Touch { piece: Piece, paint: Paint }

// The creature round a piece, as far as it can be followed from there.
pub fn around(joints: Joints, start: Piece) -> Creature {
  joints.trace(start, Area.around(start.tile.anchor, 0))
}

// The pieces of a creature that show in an area. `known` is what `around` found, which doesn't
// depend on the view, and is usually all of it.
pub fn showing(joints: Joints, start: Piece, known: Creature, area: Area) -> List<Piece> {
  near = area.grown(2 * grid.side)
  if known.is_whole { return within(known, near) }
  within(joints.trace(start, near), near)
}

fn within(creature: Creature, area: Area) -> List<Piece> {
  var found = List<Piece>()
  for piece in creature.pieces {
    if area.has(piece.tile.anchor) { found.push(piece) }
  }

  found
}

pub data Coat { paint: Paint, pieces: List<Piece> }

// Creatures with more pieces than this all count as long, so none has to be followed far.
const longest_counted = 200

// Colors every creature on these tiles by its number of pieces, so that twins match.
pub fn by_length(drawn: [Mark], joints: Joints, tiles: [Tile], area: Area) -> List<Coat> {
  var coats = Paint.all.map(paint => Coat { paint, pieces: [] }), known = Map<Piece, Paint>()
  for tile in tiles {
    for i, mark in drawn {
      if mark.kind != tile.kind { continue }
      piece = Piece { tile, mark: i }
      if not known.has(piece) {
        creature = joints.trace(piece, area.grown(2 * grid.side), most_outside: longest_counted)
        for other in creature.pieces { known[other] = paint_for(creature) }
      }

      coats[Int(known[piece])].pieces.push(piece)
    }
  }

  coats
}

// Rings on this floor mostly come in fives, so the number of fives has a say as well.
fn paint_for(creature: Creature) -> Paint {
  size = creature.pieces.size
  if not creature.is_whole or size > longest_counted { return :gold }
  Paint.all[1 + (size + size / 5) % 5]
}
