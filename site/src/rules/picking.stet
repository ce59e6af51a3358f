// Finding the marks that are under the pointer.
import ./marks { Mark }
import ./plane { Vec }
import ./runs { Run }
import ./spine
import ./tile { Kind }

// The position in `drawn` of the mark that's nearest to a spot of a tile, if one is within reach.
// Where the spot is on several, it's the one on top.
pub fn mark_near(drawn: [Mark], kind: Kind, spot: Vec, reach: F64) -> Int? {
  var found: Int? = none, nearest = reach
  for i, mark in drawn {
    if mark.kind != kind { continue }
    gap = max(0.0, spine.distance_to(spine.of(mark), spot) - mark.brush.half_width)
    if gap <= nearest { (found, nearest) = (i, gap) }
  }

  found
}

// The positions of all the marks that a stroke passes over.
pub fn marks_under(drawn: [Mark], stroke: [Run]) -> List<Int> {
  var found = List<Int>()
  for i, mark in drawn {
    curve = spine.of(mark)
    is_hit = stroke.any(
      run => run.kind == mark.kind
        and run.spots.any(spot => spine.distance_to(curve, spot) <= mark.brush.half_width)
    )
    if is_hit { found.push(i) }
  }

  found
}
