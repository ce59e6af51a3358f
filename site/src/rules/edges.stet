// The eight edges of the two tiles, and which of them meet on the floor.
import ./floor
import ./grid { Area, Point, Turn, turned }
import ./tile { Kind, Tile }

pub type Arrow = single | double

type Corner = Int where 0 <= it <= 3

// Each edge carries one of Penrose's arrows, which points from one corner to another. Its heading
// is counted from the tile's own turn. Edges that meet have the same arrow, pointing the same way.
pub table Edge | letter: Str | kind: Kind | arrow: Arrow | from: Corner | to: Corner
    | heading: Turn {
  a | "A" | :thick | :single | 0 | 1 | 0
  b | "B" | :thick | :double | 2 | 1 | 7
  c | "C" | :thick | :double | 2 | 3 | 5
  d | "D" | :thick | :single | 0 | 3 | 2
  e | "E" | :thin  | :single | 1 | 0 | 5
  f | "F" | :thin  | :double | 2 | 1 | 9
  g | "G" | :thin  | :double | 2 | 3 | 5
  h | "H" | :thin  | :single | 3 | 0 | 9
}

// The arrows would let E meet H too. But no tile fits the gap that those two leave, so they're
// never found together.
pub table partners(edge: Edge) -> List<Edge> {
  :a => [:d, :e]
  :b => [:c, :g]
  :c => [:b, :f]
  :d => [:a, :h]
  :e => [:a]
  :f => [:c, :g]
  :g => [:b, :f]
  :h => [:d]
}

pub fn can_meet(edge: Edge, other: Edge) -> Bool {
  claim result == seen_near_the_middle.has((edge, other))

  partners(edge).has(other)
}

// The build looks at real tiles for this, so that the table above is held to the floor itself.
const seen_near_the_middle = pairs_touching(floor.tiles_in(Area.around(Point {}, 5 * grid.side)))

fn pairs_touching(tiles: [Tile]) -> List<(Edge, Edge)> {
  var waiting = Map<(Point, Point), Edge>(), pairs = List<(Edge, Edge)>()
  for tile in tiles {
    for edge in edges_of(tile.kind) {
      if waiting.put(edge.ends_on(tile), edge) is some(other) {
        pairs.push_unique((edge, other))
        pairs.push_unique((other, edge))
      }
    }
  }

  pairs
}

// Each pair of edges that can meet, once.
pub const meetings: List<(Edge, Edge)> = Edge.all.flat_map(
  edge => partners(edge).filter(other => Int(edge) < Int(other)).map(other => (edge, other))
)

pub table edges_of(kind: Kind) -> [Edge; 4] {
  :thick => [:a, :b, :c, :d]
  :thin  => [:e, :f, :g, :h]
}

// The edge on the far side of the same tile.
pub fn opposite(edge: Edge) -> Edge {
  claim result.kind == edge.kind
  claim every corner in [result.from, result.to] { corner != edge.from and corner != edge.to }

  edges_of(edge.kind)[(Int(edge) + 2) % 4]
}

// Whether the arrow points clockwise round its tile. Of two edges that meet, just one does.
pub fn Edge.is_clockwise(self) -> Bool { @to == (@from + 1) % 4 }

// Where the edge's arrow begins and ends on a tile.
pub fn Edge.ends_on(self, tile: Tile) -> (Point, Point) {
  claim if tile.kind == @kind { result.1 == result.0.step(turned(tile.turn, @heading)) }

  corners = tile.corners()
  (corners[@from], corners[@to])
}

// The tile that would lie with its edge `other` along this tile's `edge`.
pub fn laid_against(tile: Tile, edge: Edge, other: Edge) -> Tile {
  claim result.kind == other.kind
  claim if edge.kind == tile.kind {
    if other.ends_on(result) returns ends { ends == edge.ends_on(tile) }
  }

  turn = turned(tile.turn, edge.heading - other.heading)
  (wanted, _) = edge.ends_on(tile)
  (offset, _) = other.ends_on(Tile { kind: other.kind, turn })
  Tile { kind: other.kind, anchor: Point { x: wanted.x - offset.x, y: wanted.y - offset.y }, turn }
}

// To a proof this is none where a coordinate would overflow, so a claim can use it on any tile.
fn fitted(tile: Tile, edge: Edge, other: Edge) -> Tile? { laid_against(tile, edge, other) }

pub spec fn tile_beside(tile: Tile, edge: Edge) -> (Tile, Edge)? {
  opaque

  other = try partners(edge).first_where(
    other => fitted(tile, edge, other) is some(beside) and floor.whole_floor(0).has(beside)
  )
  (try fitted(tile, edge, other), other)
}

// The tile across an edge, and its own edge there. It's none only at the floor's outer rim.
pub fn neighbor(tile: Tile, edge: Edge) -> (Tile, Edge)? {
  claim result == tile_beside(tile, edge)
  claim if result is some((beside, other)) {
    can_meet(edge, other)
      and beside == laid_against(tile, edge, other)
      and floor.whole_floor(0).has(beside)
  }

  for other in partners(edge) {
    beside = laid_against(tile, edge, other)
    if floor.has(beside) { return (beside, other) }
  }

  none
}
