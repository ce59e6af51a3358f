// Dresses a curve as a piece of lizard. How it looks depends on the mark alone, and never on the
// tile that it's shown on or on that tile's neighbors.
import ../rules/anatomy { Body }
import ../rules/marks { Mark }
import ../rules/plane { Vec }
import ../rules/silhouette { Limb }
import ./layer { Layer, rim, skin }
import ./paths

const between_spots = 95.0
const leg_width = 34
const toe_width = 16

pub fn layers(mark: Mark) -> List<Layer> {
  body = Body.of(mark)
  (left, right) = (body.flank(-1.0), body.flank(1.0))
  legs = body.legs()
  all = [
    Layer { path: paths.line(left) + paths.line(right), stroke: rim, width: 26 },
    Layer { path: legs.map(leg => paths.line(leg)).join(""), stroke: skin, width: leg_width },
    Layer {
      path: legs.flat_map(leg => toes(leg)).map(toe => paths.line(toe)).join(""),
      stroke: skin,
      width: toe_width,
    },
    Layer { path: paths.polygon(body.outline(left, right)), fill: skin },
    Layer { path: spots(body), fill: rim, opacity: 0.45 },
    Layer { path: eyes(body, F64(anatomy.eye_width) / 2.0), fill: "#fff6dc" },
    Layer { path: eyes(body, 14.0), fill: rim },
  ]

  all.filter(it => not it.path.is_empty())
}

pub fn limbs_of(mark: Mark) -> List<Limb> {
  legs = Body.of(mark).legs()
  legs.map(leg => Limb { spots: leg.list(), width: leg_width })
    + legs.flat_map(leg => toes(leg)).map(toe => Limb { spots: toe.list(), width: toe_width })
}

fn toes(leg: [Vec]) -> List<[Vec; 2]> {
  (knee, foot) = (leg[1], leg[2])
  toe = (foot - knee).normalize_or_zero() * 54.0
  [-72.0, -24.0, 24.0, 72.0].map(angle => [foot, foot + plane.rotated(toe, angle)])
}

fn spots(body: Body) -> Text {
  room = body.length - body.head * 0.75
  count = (room / between_spots).round().to_int_clamped()
  dots = List.filled_by(count, i => {
    distance = room * (F64(i) + 0.5) / F64(count)
    paths.dot(
      body.pose(distance).spot,
      body.half_width(distance) * (if i % 2 == 0 { 0.42 } else { 0.26 }),
    )
  })

  dots.join("")
}

fn eyes(body: Body, radius: F64) -> Text { body.eyes().map(eye => paths.dot(eye, radius)).join("") }
