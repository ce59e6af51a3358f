// The two tiles by themselves, large enough to draw on with care.
import ./aiming { Aim }
import ./artwork { Stamps }
import ./choosing { Highlight }
import ./guides { Arrows, MatchingPoints }
import ./picture/ground
import ./picture/paths
import ./press
import ./rules/edges { Edge }
import ./rules/marks { Gate }
import ./rules/plane { Vec, vec }
import ./rules/tile { Kind, Tile }

const width = 2100.0

// Each tile is turned by `degrees` to lie along its long diagonal.
data Pose { degrees: F64, height: F64 }

table pose_of(kind: Kind) -> Pose {
  :thick => Pose { degrees: -36.0, height: 1290.0 }
  :thin  => Pose { degrees: 18.0, height: 900.0 }
}

fn middle_of(kind: Kind) -> Vec { plane.middle_of(Tile { kind }) }

fn aim_of(event: PointerEvent, kind: Kind) -> Aim {
  from_middle =
    vec(event.x - event.width / 2.0, event.y - event.height / 2.0) * (width / event.width)
  spot = middle_of(kind) + plane.rotated(from_middle, -pose_of(kind).degrees)
  Aim { surface: :lone_tile(kind), spot, scale: event.width / width }
}

pub view LargeTile(kind: Kind) {
  (pose, middle) = (pose_of(kind), middle_of(kind))

  <svg
    class="large-tile"
    role="img"
    aria-label="The {kind.name} tile"
    viewBox="{-width / 2.0} {-pose.height / 2.0} {width} {pose.height}"
    on.pointerdown={press.begin(event, aim_of(event, kind))}
    on.pointermove={press.move(event, aim_of(event, kind))}
    on.pointerup={press.lift(event, aim_of(event, kind))}
    on.pointercancel={press.cancel(event, :lone_tile(kind))}
  >
    <g transform="rotate({pose.degrees}) translate({-middle.x} {-middle.y})">
      <path d={paths.outline(Tile { kind })} fill={ground.shades(kind)[0]}/>
      <Arrows kind={kind}/>
      <Stamps name="marks" tiles={[Tile { kind }]}/>
      <Stamps name="draft" tiles={[Tile { kind }]}/>
      <MatchingPoints kind={kind}/>
      if choosing.chosen is some(choice) and choice.mark.kind == kind {
        <Highlight mark={press.marks_shown[choice.index]}/>
      }
    </g>
    for edge in edges.edges_of(kind) { <EdgeLabel edge={edge}/> }
  </svg>
}

view EdgeLabel(edge: Edge) {
  middle = plane.rotated(
    Gate { edge, along: 500 }.spot() - middle_of(edge.kind),
    pose_of(edge.kind).degrees,
  )
  (x, y) = (middle.x.sign() * 1010.0, middle.y.sign() * (pose_of(edge.kind).height / 2.0 - 130.0))
  partners = edges.partners(edge).map(other => other.letter).join(" or ")

  <text
    class="edge-label {edge.arrow.name}"
    x={x}
    y={y + 30.0}
    text-anchor={if x < 0.0 { "start" } else { "end" }}
  >
    <tspan class="letter">{edge.letter}</tspan>
    " meets {partners}"
  </text>
}
