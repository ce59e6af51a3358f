// Color that's laid over whole creatures.
import ./atlas { Atlas }
import ./creatures { Creature, Joints, Piece }
import ./floor
import ./grid { Area }
import ./marks { Mark }
import ./tile { Tile }

pub table Paint | label: Str | color: Literal {
  gold          | "Gold"     | "#ffc94d"
  coral         | "Coral"    | "#ff7657"
  rose          | "Rose"     | "#ff86c2"
  violet        | "Violet"   | "#b596ff"
  sky           | "Sky"      | "#5ccfff"
  lime          | "Lime"     | "#b9f25c"
}

// Only the piece that was touched is remembered, so the color spreads to whatever is joined on
// later.
pub data Touch { piece: Piece, paint: Paint }

// A touch, and as much of its creature as can be followed from there. It doesn't depend on the
// view.
pub data Traced { touch: Touch, creature: Creature }

pub data Painted { key piece: Piece, paint: Paint }

pub type Colors = Map<Piece, Paint>

// Creatures with more pieces than this all count as long, so none has to be followed far.
const longest_counted = 200

pub fn around(joints: Joints, start: Piece) -> Creature {
  var atlas = Atlas()
  joints.trace(start, Area.around(start.tile.anchor, 0), edit atlas)
}

// The latest touch comes first. If creatures have since been joined, the earlier touches are left
// out.
pub fn trace_all(joints: Joints, touches: [Touch]) -> List<Traced> {
  var found = List<Traced>()
  for touch in reverse touches {
    // A design that was written by hand could name a tile that isn't there.
    if not floor.has(touch.piece.tile) { continue }
    if found.any(later => later.creature.pieces.has(touch.piece)) { continue }
    found.push(Traced { touch, creature: around(joints, touch.piece) })
  }

  found
}

// The colors that touches give to the pieces in and around an area.
pub fn by_touch(joints: Joints, traced: [Traced], area: Area) -> Colors {
  near = area.grown(2 * grid.side)
  var colors = Colors(), atlas = Atlas()
  for one in traced {
    if colors.has(one.touch.piece) { continue }
    if one.is_known_in(near) {
      spread(one.touch.paint, one.creature, near, edit colors)
    } else {
      spread(one.touch.paint, joints.trace(one.touch.piece, near, edit atlas), near, edit colors)
    }
  }

  colors
}

// A piece's creature as it's followed from the piece itself, and `all` that's known to be joined to
// it from one view.
pub type Shape { pub readonly nearby: Creature, pub readonly all: Set<Piece> }
  claim every piece in @nearby.pieces { @all.has(piece) }

// Color comes into a view from touches that are much farther off than `around` looks. So each touch
// is followed as `by_touch` follows it, and those that run into the shape are part of it.
pub fn shape_in(joints: Joints, traced: [Traced], area: Area, piece: Piece) -> Shape {
  claim result.all.has(piece)

  nearby = around(joints, piece)
  if nearby.is_whole { return Shape { nearby, all: nearby.pieces } }

  near = area.grown(2 * grid.side)
  var atlas = Atlas(), parts = List<Set<Piece>>()
  for one in traced {
    parts.push(one.creature.pieces)
    if not one.is_known_in(near) {
      parts.push(joints.trace(one.touch.piece, near, edit atlas).pieces)
    }
  }

  in_view = joints.trace(piece, near, edit atlas)
  Shape { nearby, all: joined_up(in_view.pieces.union(nearby.pieces), parts) }
}

// Adds each part that shares a piece with the shape, or with a part that's been added.
fn joined_up(take shape: Set<Piece>, take parts: List<Set<Piece>>) -> Set<Piece> {
  claim result.has_all(old shape)
  claim every part in old parts { result.has_all(part) or not result.has_any(part) }

  while parts.find_where(part => shape.has_any(part)) is some(i) {
    invariant every part in old parts { parts.has(part) or shape.has_all(part) }

    shape.add_all(parts.swap_remove(i))
  }

  shape
}

// Whether the creature has been followed to its ends, or else well beyond an area.
fn Traced.is_known_in(self, area: Area) -> Bool {
  @creature.is_whole
    or Area.around(@touch.piece.tile.anchor, @creature.followed_for / 4).covers(area)
}

fn spread(paint: Paint, creature: Creature, area: Area, edit colors: Colors) {
  for piece in creature.pieces {
    if area.has(piece.tile.anchor) and not colors.has(piece) { colors[piece] = paint }
  }
}

// Gives each creature on these tiles a color for its number of pieces, so that twins match. Those
// that have a color keep it.
pub fn fill_by_length(
  drawn: [Mark],
  joints: Joints,
  tiles: [Tile],
  area: Area,
  edit colors: Colors,
) {
  near = area.grown(2 * grid.side)
  var atlas = Atlas()
  for piece in pieces_on(drawn, tiles) {
    if colors.has(piece) { continue }
    creature = joints.trace(piece, near, edit atlas, most_outside: longest_counted)
    spread(paint_for(creature), creature, near, edit colors)
  }
}

// Rings on this floor mostly come in fives, so the number of fives has a say as well.
fn paint_for(creature: Creature) -> Paint {
  size = creature.pieces.size
  if not creature.is_whole or size > longest_counted { return :gold }
  Paint.all[1 + (size + size / 5) % 5]
}

fn pieces_on(drawn: [Mark], tiles: [Tile]) -> List<Piece> {
  var found = List<Piece>()
  for tile in tiles {
    for i, mark in drawn {
      if mark.kind == tile.kind { found.push(Piece { tile, mark: i }) }
    }
  }

  found
}

// The pieces to paint, in the floor's own order, so that the same one is on top from every view.
pub fn in_order(drawn: [Mark], tiles: [Tile], colors: Colors) -> List<Painted> {
  pieces_on(drawn, tiles).filter_map(piece => Painted { piece, paint: try colors.get(piece) })
}
