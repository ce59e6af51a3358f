// Ready-made pairs of tiles to begin from.
import ./edges { Edge }
import ./grid { Point }
import ./marks { End, Gate, Mark }

fn gate(edge: Edge, along: marks.Along) -> End { :at_gate(Gate { edge, along }) }

fn inside(x: Int, y: Int) -> End { :inside(Point { x, y }) }

pub fn lizards() -> List<Mark> {
  [
    Mark { kind: :thick, start: gate(:a, 500), finish: gate(:d, 500) },
    Mark {
      kind: :thick,
      start: gate(:c, 500),
      bends: [Point { x: 860, y: 720 }],
      finish: inside(1130, 800),
    },
    Mark { kind: :thick, start: inside(700, 330), finish: gate(:b, 500) },
    Mark { kind: :thin, start: gate(:g, 500), finish: gate(:f, 500) },
    Mark { kind: :thin, start: gate(:h, 500), finish: gate(:e, 500) },
  ]
}
