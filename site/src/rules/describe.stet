// Says in words what a creature is.
import ./atlas { Atlas }
import ./creatures { Creature, Joints }
import ./marks { Mark }

pub fn creature(found: Creature, drawn: [Mark], joints: Joints) -> Text {
  if not found.is_whole {
    return "This one wanders on for more than {creatures.patience.with_commas()} pieces."
  }

  var heads = 0, loose_ends = 0, is_ring = true, atlas = Atlas()
  for piece in found.pieces {
    mark = drawn[piece.mark]
    beyond = mark.gates().map(gate => joints.across(piece.tile, gate, edit atlas).size)
    if mark.brush == :lizard and mark.finish is :inside(_) { heads += 1 }
    loose_ends += beyond.count(count => count == 0)
    if beyond != [1, 1] { is_ring = false }
  }

  pieces = found.pieces.size.with_noun("piece", "pieces")
  if is_ring { return "A ring of {pieces}." }
  what = match heads {
    0 => "A shape of {pieces}"
    1 => "A lizard of {pieces}"
    else => "A creature of {pieces} and {heads.with_noun("head", "heads")}"
  }

  if loose_ends == 0 {
    "{what}."
  } else {
    "{what}, with {loose_ends.with_noun("loose end", "loose ends")}."
  }
}
