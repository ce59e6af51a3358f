// Dresses a curve as a piece of lizard. How it looks depends on the mark alone, and never on the
// tile that it's shown on or on that tile's neighbors.
import ../rules/anatomy { Lizard, leg_width, toe_width }
import ../rules/marks { Mark }
import ./layer { Layer, rim, skin }
import ./paths

const between_spots = 95.0

pub fn layers(mark: Mark) -> List<Layer> {
  lizard = Lizard.of(mark)
  (left, right) = (lizard.flank(-1.0), lizard.flank(1.0))
  legs = lizard.legs()
  all = [
    Layer { path: paths.line(left) + paths.line(right), stroke: rim, width: 26 },
    Layer { path: legs.map(leg => paths.line(leg)).join(""), stroke: skin, width: leg_width },
    Layer {
      path: legs.flat_map(leg => anatomy.toes_of(leg)).map(toe => paths.line(toe)).join(""),
      stroke: skin,
      width: toe_width,
    },
    Layer { path: paths.polygon(lizard.outline(left, right)), fill: skin },
    Layer { path: spots(lizard), fill: rim, opacity: 0.45 },
    Layer { path: eyes(lizard, F64(anatomy.eye_width) / 2.0), fill: "#fff6dc" },
    Layer { path: eyes(lizard, 14.0), fill: rim },
  ]

  all.filter(it => not it.path.is_empty())
}

fn spots(lizard: Lizard) -> Text {
  room = lizard.length - lizard.head * 0.75
  count = (room / between_spots).round().to_int_clamped()
  dots = List.filled_by(count, i => {
    distance = room * (F64(i) + 0.5) / F64(count)
    paths.dot(
      lizard.pose(distance).spot,
      lizard.half_width(distance) * (if i % 2 == 0 { 0.42 } else { 0.26 }),
    )
  })

  dots.join("")
}

fn eyes(lizard: Lizard, radius: F64) -> Text {
  lizard.eyes().map(eye => paths.dot(eye, radius)).join("")
}
