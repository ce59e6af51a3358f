// Color that's laid over whole creatures.
import ./creatures { Creature, Joints, Piece }
import ./grid { Area }

pub table Paint | label: Str | color: Literal {
  gold          | "Gold"     | "#ffc94d"
  coral         | "Coral"    | "#ff7657"
  rose          | "Rose"     | "#ff86c2"
  violet        | "Violet"   | "#b596ff"
  sky           | "Sky"      | "#5ccfff"
  lime          | "Lime"     | "#b9f25c"
}

// Only the piece that was touched is remembered. So the color spreads to whatever is joined on
// later.
pub data Touch { piece: Piece, paint: Paint }

// The creature round a piece, as far as it can be followed from there.
pub fn around(joints: Joints, start: Piece) -> Creature {
  joints.trace(start, Area.around(start.tile.anchor, 0))
}

// The pieces of a creature that show in an area. `known` is what `around` found, which doesn't
// depend on the view, and is usually all of it.
pub fn showing(joints: Joints, start: Piece, known: Creature, area: Area) -> List<Piece> {
  near = area.grown(2 * grid.side)
  if known.is_whole { return within(known, near) }
  within(joints.trace(start, near), near)
}

fn within(creature: Creature, area: Area) -> List<Piece> {
  var found = List<Piece>()
  for piece in creature.pieces {
    if area.has(piece.tile.anchor) { found.push(piece) }
  }

  found
}
