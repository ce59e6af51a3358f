// Paints a snapshot on a canvas, to save it as a PNG file.
import browser
import ./picture/figure
import ./picture/ground
import ./picture/layer { Layer }
import ./picture/snapshot { Snapshot }
import ./rules/grid { Point }
import ./rules/plane
import ./rules/tile { Tile }

// The file is up to twice as sharp as the screen, and no larger than a phone's canvas can be.
const longest_side = 4096.0

type Pen = OffscreenCanvasRenderingContext2D

data Shape { layer: Layer, path: Path2D }

pub fn png(shot: Snapshot) -> List<u8> {
  sharpness = min(2.0, longest_side / F64(max(shot.width, shot.height)))
  (width, height) = (
    (F64(shot.width) * sharpness).to_int_clamped(),
    (F64(shot.height) * sharpness).to_int_clamped(),
  )
  canvas = OffscreenCanvas(width, height)
  pen = canvas.get_context("2d") else panic("a new canvas has a 2D context")
  scale = F64(width) / F64(shot.area.right - shot.area.left)
  pen.scale(scale, scale)
  pen.line_cap = :round
  pen.line_join = :round
  paint(pen, shot)
  blob = await canvas.convert_to_blob(type: "image/png")
  (await blob.array_buffer()).list()
}

fn paint(pen: Pen, shot: Snapshot) {
  for glaze in ground.glazes(shot.tiles, shot.origin()) {
    slab = Layer {
      path: glaze.path,
      fill: glaze.color,
      stroke: ground.grout,
      width: ground.grout_width,
    }

    draw(pen, shape_of(slab), "")
  }

  figures = shot.drawn.map(mark => figure.layers(mark).map(it => shape_of(it)))
  for tile in shot.tiles {
    for i, mark in shot.drawn {
      if mark.kind == tile.kind { stamp(pen, figures[i], tile, shot.origin(), mark.ink.color) }
    }
  }

  for one in shot.painted {
    stamp(pen, figures[one.piece.mark], one.piece.tile, shot.origin(), one.paint.color)
  }
}

fn shape_of(part: Layer) -> Shape { Shape { layer: part, path: Path2D(part.path) } }

fn stamp(pen: Pen, shapes: [Shape], tile: Tile, origin: Point, color: Str) {
  pen.save()
  pen.translate(tile.anchor.x - origin.x, tile.anchor.y - origin.y)
  pen.rotate(F64(plane.degrees(tile)).to_radians())
  for shape in shapes { draw(pen, shape, color) }
  pen.restore()
}

fn draw(pen: Pen, shape: Shape, color: Str) {
  (fill, stroke) = (shape.layer.fill, shape.layer.stroke)
  pen.global_alpha = shape.layer.opacity
  if fill != "none" {
    pen.fill_style = if fill == layer.skin { color } else { fill }
    pen.fill(shape.path)
  }

  if stroke != "none" {
    pen.stroke_style = if stroke == layer.skin { color } else { stroke }
    pen.line_width = shape.layer.width
    pen.stroke(shape.path)
  }
}
