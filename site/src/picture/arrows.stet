// The arrows on a tile's edges. They're help for drawing, and no part of the design.
import ../rules/edges { Arrow, Edge }
import ../rules/marks { Gate }
import ./paths

fn along(edge: Edge) -> Text {
  paths.line([Gate { edge, along: 0 }.spot(), Gate { edge, along: 1000 }.spot()])
}

// The arrowheads are near the edge's tip, where marks are least likely to cover them.
table arrowheads(arrow: Arrow) -> List<marks.Along> {
  :single => [880]
  :double => [880, 800]
}

pub fn path(edge: Edge) -> Text {
  (back, aside) = (marks.heading(edge) * -60.0, marks.inward(edge) * 46.0)
  heads = arrowheads(edge.arrow).map(at => {
    tip = Gate { edge, along: at }.spot()
    paths.line([tip + back + aside, tip, tip + back - aside])
  })

  along(edge) + heads.join("")
}
