// Shows which edges can meet, and the points that a loose end will be pulled to.
import ./drawing
import ./hand
import ./picture/arrows
import ./picture/paths
import ./press
import ./remarks
import ./rules/edges { Edge }
import ./rules/floor
import ./rules/grid { Level }
import ./rules/snap
import ./rules/tile { Kind }
import ./viewport

// The pair of edges that's picked out, on the two tiles and all over the floor.
pub var meeting: (Edge, Edge)? = none

// The level of the larger diamonds that are outlined over the floor, or 0 for none.
pub var parent_level: Level = 0

const highest_parent_level = 4

pub fn next_parent_level() {
  @parent_level = (@parent_level + 1) % (highest_parent_level + 1)
  if @parent_level == 0 { return remarks.dismiss() }
  remarks.say(
    "The floor was cut from these diamonds, in {@parent_level.with_noun("step", "steps")}."
  )
}

pub fn toggle_meeting(pair: (Edge, Edge)) {
  @meeting = if @meeting == pair { none } else { pair }
}

pub fn is_picked(edge: Edge) -> Bool { @meeting is some((one, other)) and [one, other].has(edge) }

// The ends of the stroke that meet an earlier mark, or the other end of their own.
live pulled = press.draft_shown.flat_map(mark => {
  ends = snap.ends_of(drawing.drawn) + mark.gates()
  mark.gates().filter(gate => snap.pull(ends, gate, 0) is not none)
})

// These follow a drag, so none is left where an end used to be.
live white_rings = snap.open_gates(press.marks_shown)

pub view Arrows(kind: Kind) {
  for edge in edges.edges_of(kind) {
    <path class="edge {edge.arrow.name}" class.picked={is_picked(edge)} d={arrows.path(edge)}/>
  }
}

pub view MatchingPoints(kind: Kind) {
  for gate in @white_rings key gate {
    if gate.edge.kind != kind { continue }
    <circle class="open-gate" cx={gate.spot().x} cy={gate.spot().y} r="46"/>
  }

  for i, gate in @pulled key i {
    if gate.edge.kind != kind { continue }
    <circle class="pulled" cx={gate.spot().x} cy={gate.spot().y} r="46"/>
  }
}

pub view GuideMarkers() {
  <defs>
    for kind in Kind.all {
      <marker id="guides-{kind.id}" markerUnits="userSpaceOnUse" overflow="visible">
        if hand.tool.brush is not none or hand.tool == :reshape { <MatchingPoints kind={kind}/> }
      </marker>
    }
  </defs>
}

// Lights up every place in view where the picked edges meet.
pub view MeetingsOnFloor() {
  (edge, other) = @meeting else return

  for tile in viewport.tiles key tile {
    if tile.kind != edge.kind or edges.neighbor(tile, edge)?.1 != other { continue }
    <path
      class="edge picked {edge.arrow.name}"
      d={arrows.path(edge)}
      transform={paths.placement(tile, viewport.origin)}
    />
  }
}

pub view ParentDiamonds() {
  if @parent_level == 0 { return }

  diamonds = floor.tiles_over(viewport.sheet, level: @parent_level)

  <path
    class="parents"
    d={
      diamonds
        .map(diamond => paths.outline(diamond, origin: viewport.origin, level: @parent_level))
        .join("")
    }
  />
}
