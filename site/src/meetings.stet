// A small picture of each way that two tiles can lie side by side.
import ./artwork { Stamps }
import ./guides
import ./picture/arrows
import ./picture/ground
import ./picture/paths
import ./rules/edges { Edge }
import ./rules/plane
import ./rules/tile { Tile }

pub view Meetings() {
  <div class="meetings">
    for pair in edges.meetings key pair {
      <button
        class="plain meeting"
        aria-label="Show where {pair.0.letter} meets {pair.1.letter}"
        aria-pressed={guides.meeting == pair}
        on.click={guides.toggle_meeting(pair)}
      >
        <Pair edge={pair.0} other={pair.1}/>
        <span>"{pair.0.letter} + {pair.1.letter}"</span>
      </button>
    }
    <p class="never">"E and H look alike, but never meet."</p>
  </div>
}

// The shared edge is upright.
view Pair(edge: Edge, other: Edge) {
  first = Tile { kind: edge.kind }
  tiles = [first, edges.laid_against(first, edge, other)]
  middle = (plane.middle_of(tiles[0]) + plane.middle_of(tiles[1])) / 2.0

  <svg viewBox="-1200 -1200 2400 2400" aria-hidden="true">
    <g transform="rotate({-90 - edge.heading * 36}) translate({-middle.x} {-middle.y})">
      for i, tile in tiles key i {
        <path class="outlined" d={paths.outline(tile)} fill={ground.shades(tile.kind)[0]}/>
      }
      <path class="edge {edge.arrow.name}" d={arrows.path(edge)}/>
      <Stamps name="marks" tiles={tiles}/>
    </g>
  </svg>
}
