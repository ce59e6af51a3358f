// What the picture of a mark covers, in its tile's own coordinates.
import ./anatomy { Lizard }
import ./marks { Brush, Mark }
import ./plane { Vec }
import ./spine

// `outline` goes round a part that's filled in, and back to its start. A plain line has none. The
// dark rim that's drawn round a mark is left out.
pub type Silhouette { pub readonly mark: Mark, outline: List<Vec>, bands: List<Band> }

// All that's within `radius` of a path. If that goes nowhere, as for an eye, it's a disk.
data Band { path: List<Vec>, radius: F64 }

// What a line can stop on, and a rub can erase. A lizard's eyes bulge out of its head.
pub fn Silhouette.without_legs(mark: Mark) -> Silhouette {
  claim result.mark == mark

  if mark.brush == :line {
    whole = Band { path: spine.of(mark), radius: Brush.line.half_width }
    return Silhouette { mark, outline: [], bands: [whole] }
  }

  lizard = Lizard.of(mark)
  outline = lizard.outline(lizard.flank(-1.0), lizard.flank(1.0))
  eyes = lizard.eyes().map(eye => Band.along([eye, eye], anatomy.eye_width))
  Silhouette { mark, outline: outline + [outline[0]], bands: eyes }
}

// What a touch can land on.
pub fn Silhouette.with_legs(mark: Mark) -> Silhouette {
  var whole = Silhouette.without_legs(mark)
  if mark.brush == :line { return whole }
  for leg in Lizard.of(mark).legs() {
    whole.bands.push(Band.along(leg, anatomy.leg_width))
    for toe in anatomy.toes_of(leg) { whole.bands.push(Band.along(toe, anatomy.toe_width)) }
  }

  whole
}

fn Band.along(path: [Vec], width: Int) -> Band { Band { path, radius: F64(width) / 2.0 } }

// It's 0 for a spot that's covered.
pub fn Silhouette.distance_to(self, spot: Vec) -> F64 {
  if @surrounds(spot) { return 0.0 }
  var nearest = spine.distance_to(@outline, spot)
  for band in @bands {
    nearest = min(nearest, spine.distance_to(band.path, spot) - band.radius)
  }

  max(nearest, 0.0)
}

// Whether any point of a straight step is covered.
pub fn Silhouette.is_passed(self, from: Vec, to: Vec) -> Bool {
  @surrounds(from)
    or comes_within(@outline, 0.0, from, to)
    or @bands.any(band => comes_within(band.path, band.radius, from, to))
}

fn comes_within(spots: [Vec], reach: F64, from: Vec, to: Vec) -> Bool {
  for i in 1..spots.size {
    if plane.distance_between(spots[i - 1], spots[i], from, to) <= reach { return true }
  }

  false
}

// The turns that the outline makes round the spot are counted, since a lizard may cross itself.
fn Silhouette.surrounds(self, spot: Vec) -> Bool {
  var turns = 0
  for i in 1..@outline.size {
    (from, to) = (@outline[i - 1] - spot, @outline[i] - spot)
    side = from.perpendicular().dot(to)
    if from.y <= 0.0 and to.y > 0.0 and side > 0.0 { turns += 1 }
    if to.y <= 0.0 and from.y > 0.0 and side < 0.0 { turns -= 1 }
  }

  turns != 0
}
