// A view of the floor as a picture that stands by itself, without the page's guides.
import markup
import ../rules/grid { Area, Point }
import ../rules/marks { Mark }
import ../rules/tile { Kind, Tile }
import ./figure
import ./ground
import ./layer { Layer }
import ./paths
import ../rules/pieces { Painted }

// `width` and `height` are in pixels.
pub data Snapshot {
  area: Area,
  width: Int,
  height: Int,
  tiles: List<Tile>,
  drawn: List<Mark>,
  painted: List<Painted>,
}

pub fn Snapshot.origin(self) -> Point { Point { x: @area.left, y: @area.top } }

pub fn Snapshot.svg(self) -> Text {
  origin = @origin()
  var body = List<Html>()
  for glaze in ground.glazes(@tiles, origin) {
    body.push("""
      <path d="{glaze.path}" fill="{glaze.color}" stroke="{ground.grout}" stroke-width="{ground.grout_width}"/>

      """)
  }

  for tile in @tiles {
    body.push("""
      <use href="#{tile.kind.id}" transform="{paths.placement(tile, origin)}"/>

      """)
  }

  for one in @painted {
    body.push("""
      <use href="#mark-{one.piece.mark}" color="{one.paint.color}" transform="{paths.placement(one.piece.tile, origin)}"/>

      """)
  }

  whole: Html = """
    <svg xmlns="http://www.w3.org/2000/svg" width="{@width}" height="{@height}" viewBox="{paths.view_box(@area, origin)}" stroke-linecap="round" stroke-linejoin="round">
    <title>Lizards That Never Repeat</title>
    <defs>{Kind.all.map(kind => definition(@drawn, kind))}</defs>
    {body}</svg>
    """

  whole.xml()
}

fn definition(drawn: [Mark], kind: Kind) -> Html {
  var groups = List<Html>()
  for i, mark in drawn {
    if mark.kind != kind { continue }
    groups.push("""
      <g color="{mark.ink.color}"><g id="mark-{i}">{figure.layers(mark).map(path_of)}</g></g>

      """)
  }

  """
    <g id="{kind.id}">{groups}</g>
    """
}

fn path_of(layer: Layer) -> Html {
  """
    <path d="{layer.path}" fill="{layer.fill}" fill-opacity="{layer.opacity}" stroke="{layer.stroke}" stroke-width="{layer.width}"/>
    """
}
