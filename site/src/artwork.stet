// The marks, drawn once for each kind of tile. Every tile on the page refers to these. They're
// markers because a browser copies all of a <use>'s elements for each tile, which is many times
// slower.
import ./picture/figure
import ./picture/paths
import ./rules/grid { Point }
import ./rules/marks { Mark }
import ./rules/tile { Kind, Tile }

// Defines "NAME-thick" and "NAME-thin", and "NAME-0" and so on for the marks by themselves.
pub view Artwork(name: Literal, drawn: [Mark], fading: [Mark] = []) {
  <svg class="artwork" aria-hidden="true">
    <defs>
      for kind in Kind.all {
        <marker id="{name}-{kind.id}" markerUnits="userSpaceOnUse" overflow="visible">
          for i, mark in drawn key i {
            if mark.kind != kind { continue }
            <g color={mark.ink.color}>
              <g id="{name}-{i}" class.fading={fading.has(mark)}><Figure mark={mark}/></g>
            </g>
          }
        </marker>
      }
    </defs>
  </svg>
}

view Figure(mark: Mark) {
  for i, layer in figure.layers(mark) key i {
    <path
      d={layer.path}
      fill={layer.fill}
      stroke={layer.stroke}
      stroke-width={layer.width}
      fill-opacity={layer.opacity}
    />
  }
}

// Puts the artwork for each tile's kind on it, turned as the tile is.
pub view Stamps(name: Literal, tiles: [Tile], origin: Point = Point {}) {
  <g class="stamps {name}">
    for tile in tiles key tile {
      <path
        d="M0 0h1"
        marker-start="url(#{name}-{tile.kind.id})"
        transform={paths.placement(tile, origin)}
      />
    }
  </g>
}
