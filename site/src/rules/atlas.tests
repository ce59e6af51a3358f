import random
import ./doodles
import ./pentagrid

test "a tile has the same neighbors as on the pentagrid, anywhere on the floor" (seed: u64) {
  var dice = random.new(seed), atlas = Atlas()
  area = Area.around(doodles.somewhere([0, 400_000_000][dice.below(2)], edit dice), 3000)
  nearby = Set.of(pentagrid.tiles_in(area.grown(4000)))
  for tile in pentagrid.tiles_in(area) {
    for edge in edges.edges_of(tile.kind) {
      (beside, other) = atlas.neighbor(tile, edge) else panic("the floor ends here")
      expect nearby.has(beside) and beside != tile and other.ends_on(beside) == edge.ends_on(tile)
    }
  }
}
