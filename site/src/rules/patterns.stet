// Ready-made pairs of tiles to begin from. None of them has a loose end.
import random
import ./creatures { Joints, Piece }
import ./design { Design }
import ./edges { Edge }
import ./floor
import ./grid { Area, Point }
import ./joining
import ./marks { Along, Brush, Gate, Ink, Mark }
import ./paint { Paint, Touch }
import ./spine
import ./tile { Tile }
import ./tips

pub table Pattern | label: Str  | about: Str {
  lizards         | "Lizards"   | "Hatchlings, rings and long bodies"
  garlands        | "Garlands"  | "Rings within rings"
  wanderers       | "Wanderers" | "Every one has a head and a tail"
  ribbons         | "Ribbons"   | "Lines that never end"
  lace            | "Lace"      | "Knots of every size"
}

pub fn marks_of(pattern: Pattern) -> List<Mark> {
  match pattern {
    :lizards => lizards()
    :garlands => [
      link(gate(:a, 780), gate(:d, 780), :lizard, :jade),
      link(gate(:h, 780), gate(:e, 780), :lizard, :jade),
      link(gate(:c, 240), gate(:b, 240), :line, :clay),
      link(gate(:g, 240), gate(:f, 240), :line, :clay),
    ]
    :wanderers => [
      link(gate(:a, 500), gate(:c, 500), :lizard, :moss),
      link(gate(:b, 500), gate(:d, 500), :lizard, :moss),
      link(gate(:h, 500), gate(:g, 500), :lizard, :moss),
      head(gate(:f, 500), Point { x: 90, y: 390 }, :moss),
      tail(Point { x: -40, y: 120 }, gate(:e, 500), :moss),
    ]
    :ribbons => [
      link(gate(:a, 720), gate(:c, 280), :line, :slate),
      link(gate(:b, 280), gate(:d, 720), :line, :slate),
      link(gate(:e, 720), gate(:g, 280), :line, :slate),
      link(gate(:f, 280), gate(:h, 720), :line, :slate),
    ]
    :lace => [
      link(gate(:a, 280), gate(:d, 280), :line, :bone),
      link(gate(:a, 720), gate(:c, 280), :line, :bone),
      link(gate(:d, 720), gate(:b, 280), :line, :bone),
      link(gate(:c, 720), gate(:b, 720), :line, :bone),
      link(gate(:e, 280), gate(:f, 720), :line, :bone),
      link(gate(:h, 280), gate(:g, 720), :line, :bone),
      link(gate(:e, 720), gate(:h, 720), :line, :bone),
      link(gate(:f, 280), gate(:g, 280), :line, :bone),
    ]
  }
}

fn lizards() -> List<Mark> {
  [
    link(gate(:a, 590), gate(:d, 590), :lizard, :jade),
    head(gate(:c, 460), Point { x: 730, y: 450 }, :jade),
    tail(Point { x: 800, y: 140 }, gate(:b, 460), :jade),
    link(gate(:g, 460), gate(:e, 590), :lizard, :jade),
    link(gate(:h, 590), gate(:f, 460), :lizard, :jade),
  ]
}

// What a first visit shows: the lizards, with the ring in the middle and the longest ones round it
// already colored.
pub const opening = colored_lizards()

fn colored_lizards() -> Design {
  var made = Design.of(lizards())
  joints = Joints.of(made.marks)
  _ = made.color(Touch { piece: Piece { tile: Tile { kind: :thick }, mark: 0 }, paint: :gold })
  for tile in floor.tiles_in(Area.around(Point {}, 3600)) {
    piece = Piece { tile, mark: 1 }
    if tile.kind == :thick and paint.around(joints, piece).pieces.size > 8 {
      _ = made.color(Touch { piece, paint: Paint.all[1 + tile.turn / 2] })
    }
  }

  made
}

// Whether a design has anything of the person's in it, so that it mustn't be replaced unasked.
pub fn is_own_work(made: Design, latest_surprise: [Mark]) -> Bool {
  // Nobody loses a color that they've put on, or a mark that they've drawn.
  claim if not made.touches.is_empty() and made != opening { result }
  claim every mark in made.marks {
    result
      or opening.marks.has(mark)
      or latest_surprise.has(mark)
      or any pattern: Pattern { marks_of(pattern).has(mark) }
  }

  if made.marks.is_empty() or made == opening { return false }
  is_ready_made =
    made.marks == latest_surprise or Pattern.all.any(pattern => made.marks == marks_of(pattern))
  not is_ready_made or not made.touches.is_empty()
}

// Tries a few designs at random, and keeps the one whose heads and tails have the most room.
pub fn surprise(seed: u64) -> List<Mark> {
  var dice = random.new(seed)
  var best = random_lizards(edit dice)
  for _ in 0..5 {
    another = random_lizards(edit dice)
    if elbow_room(another) > elbow_room(best) { best = another }
  }

  best
}

// The least distance from a snout or the tip of a tail to another mark.
fn elbow_room(drawn: [Mark]) -> F64 {
  var least = F64.infinity()
  for mark in drawn {
    for end in [mark.start, mark.finish].filter(end => end is :inside(_)) {
      for other in drawn.filter(other => other.kind == mark.kind and other != mark) {
        least = min(least, spine.distance_to(spine.of(other), end.spot()))
      }
    }
  }

  least
}

// Puts a head on one edge and a tail on another, and lets the rest follow from those.
fn random_lizards(edit dice: random.Rng) -> List<Mark> {
  ink = Ink.all[dice.below(Ink.all.size)]
  neck = gate(Edge.all[dice.below(Edge.all.size)], somewhere(edit dice))
  others = Edge.all.filter(edge => edge.arrow != neck.edge.arrow)
  tip = gate(others[dice.below(others.size)], somewhere(edit dice))
  begun = [
    Mark { kind: neck.edge.kind, ink, start: :at_gate(neck), finish: tips.inward_from(neck) },
    Mark { kind: tip.edge.kind, ink, start: tips.inward_from(tip), finish: :at_gate(tip) },
  ]

  joining.missing_marks(begun) + begun
}

fn somewhere(edit dice: random.Rng) -> Along { 300 + dice.below(400) }

fn gate(edge: Edge, along: Along) -> Gate { Gate { edge, along } }

fn link(from: Gate, to: Gate, brush: Brush, ink: Ink) -> Mark {
  Mark { kind: from.edge.kind, brush, ink, start: :at_gate(from), finish: :at_gate(to) }
}

fn head(neck: Gate, snout: Point, ink: Ink) -> Mark {
  Mark { kind: neck.edge.kind, ink, start: :at_gate(neck), finish: :inside(snout) }
}

fn tail(tip: Point, root: Gate, ink: Ink) -> Mark {
  Mark { kind: root.edge.kind, ink, start: :inside(tip), finish: :at_gate(root) }
}
