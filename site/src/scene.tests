// What the page's floor or a saved SVG file shows, worked out from its elements alone. None of the
// code that drew it is used.
import test_tabs { BrowserTab, css }
import ./helpers { the_floor }
import ./picture/png { Rgb }
import ./rules/plane { Vec, vec }

data Dot { center: Vec, radius: F64 }

data Path {
  lines: List<List<Vec>>,
  dots: List<Dot>,
  fill: Text,
  stroke: Text,
  width: F64,
  opacity: F64,
}

// One mark, and the kind of tile that it's on.
data Figure { number: Text, kind: Text, ink: Text, paths: List<Path> }

// A figure that's moved, turned and colored.
data Stamp { figure: Int, color: Text, place: Vec, degrees: F64 }

// `corner` is the point that's at the top left pixel, and `scale` is in pixels for each unit.
pub type Scene {
  corner: Vec,
  scale: F64,
  ground: List<Path> = [],
  figures: List<Figure> = [],
  stamps: List<Stamp> = [],
}

fn numbers_in(text: Str) -> List<F64> {
  var spaced = text.text()
  for letter in ["(", ")", "L", "Z", "m", "a"] { spaced = spaced.replace(letter, " ") }
  spaced.words().list().filter_map(word => word.to_float())
}

// The page writes straight lines, and dots as a move to one side and two arcs.
fn Path.read(attribute: fn(Str) -> Text?) -> Path {
  var lines = List<List<Vec>>(), dots = List<Dot>()
  for part in (attribute("d") else "").split('M') {
    numbers = numbers_in(part)
    points = numbers.chunks(2).list().map(pair => vec(pair[0], pair[1]))
    if points.is_empty() { continue }
    if part.has('a') {
      dots.push(Dot { center: points[0], radius: numbers[4] })
    } else {
      lines.push(if part.has('Z') { points + [points[0]] } else { points })
    }
  }

  Path {
    lines,
    dots,
    fill: attribute("fill") else "black",
    stroke: attribute("stroke") else "none",
    width: attribute("stroke-width")?.to_float() else 1.0,
    opacity: attribute("fill-opacity")?.to_float() else 1.0,
  }
}

// Stamps each figure that has this kind or number, in its own ink unless there's a `color`.
fn Scene.stamp(edit self, name: Str, transform: Str, color: Text? = none) {
  [x, y, degrees] = numbers_in(transform) else panic("the transform has another form")
  for i, figure in copy @figures {
    if figure.kind != name and figure.number != name { continue }
    @stamps.push(Stamp { figure: i, color: color else figure.ink, place: vec(x, y), degrees })
  }
}

fn children(tab: BrowserTab, selector: Str) -> List<Text> {
  List.filled_by(tab.count(css(selector)), i => "{selector}:nth-child({i + 1})")
}

fn attribute_of(tab: BrowserTab, selector: Str, name: Str) -> Text {
  tab.attribute(css(selector), name) else panic("it has no such attribute")
}

// "url(#marks-thick)" gives "#marks-thick".
fn marker_of(tab: BrowserTab, selector: Str) -> Text {
  attribute_of(tab, selector, "marker-start").replace("url(", "").replace(")", "")
}

pub fn on_page(tab: BrowserTab) -> Scene {
  sheet = ".stage > .sheet:first-child"
  [left, top, width, _] =
    numbers_in(attribute_of(tab, sheet, "viewBox")) else panic("there's no viewBox")
  (stage, box) = (tab.bounding_box(the_floor), tab.bounding_box(css(sheet)))
  scale = box.width / width
  var scene = Scene {
    corner: vec(left, top) + vec(stage.x - box.x, stage.y - box.y) / scale,
    scale,
  }

  for slabs in children(tab, ".ground > path") {
    scene.ground.push(
      Path.read(
        name => tab.attribute(css(if name.starts_with("stroke") { ".ground" } else { slabs }), name)
      )
    )
  }

  for kind in ["#marks-thick", "#marks-thin"] {
    for group in children(tab, "{kind} > g") {
      scene.figures.push(Figure {
        number: "#" + attribute_of(tab, "{group} > g", "id"),
        kind,
        ink: attribute_of(tab, group, "color"),
        paths: children(tab, "{group} > g > path")
          .map(path => Path.read(name => tab.attribute(css(path), name))),
      })
    }
  }

  for stamp in children(tab, ".stage .stamps.marks > path") {
    scene.stamp(marker_of(tab, stamp), attribute_of(tab, stamp, "transform"))
  }

  for coat in children(tab, ".coats > path") {
    copied = "{marker_of(tab, coat)} > use"
    scene.stamp(
      attribute_of(tab, copied, "href"),
      attribute_of(tab, coat, "transform"),
      color: attribute_of(tab, copied, "color"),
    )
  }

  scene
}

fn attribute_in(tag: Str, name: Str) -> Text? {
  (try tag.cut_text(" {name}=\"").1).cut('"').0.text()
}

pub fn in_svg(file: Str) -> Scene {
  [left, top, width, _] =
    numbers_in(attribute_in(file, "viewBox") else "") else panic("there's no viewBox")
  var scene = Scene {
    corner: vec(left, top),
    scale: (attribute_in(file, "width")?.to_float() else 0.0) / width,
  }

  var kind = "", ink = "", is_defining = false
  for tag in file.split('<') {
    (id, color) = (attribute_in(tag, "id"), attribute_in(tag, "color"))
    if tag.starts_with("defs") or tag.starts_with("/defs") {
      is_defining = not is_defining
    } else if tag.starts_with("path") {
      edit paths = if is_defining {
        scene.figures[scene.figures.size - 1].paths
      } else {
        scene.ground
      }

      paths.push(Path.read(name => attribute_in(tag, name)))
    } else if tag.starts_with("use") {
      scene.stamp(
        attribute_in(tag, "href") else "",
        attribute_in(tag, "transform") else "",
        color: color,
      )
    } else if id is some(name) and name.starts_with("mark-") {
      scene.figures.push(Figure { number: "#{name}", kind, ink, paths: [] })
    } else if id is some(name) {
      kind = "#{name}"
    } else if color is some(chosen) {
      ink = chosen
    }
  }

  scene
}

// By the nonzero rule, as SVG and the canvas fill a path.
fn Path.surrounds(self, spot: Vec) -> Bool {
  var winding = 0
  for line in @lines {
    for i, to in line {
      from = line[(i + line.size - 1) % line.size]
      if (from.y <= spot.y) == (to.y <= spot.y) { continue }
      if from.x + (to.x - from.x) * (spot.y - from.y) / (to.y - from.y) > spot.x {
        winding += if to.y > from.y { 1 } else { -1 }
      }
    }
  }

  winding != 0 or @dots.any(dot => (spot - dot.center).length() < dot.radius)
}

fn Path.passes(self, spot: Vec) -> Bool {
  for line in @lines {
    for i in 1..line.size {
      if plane.distance_to_segment(spot, line[i - 1], line[i]) < @width / 2.0 { return true }
    }
  }

  false
}

pub fn rgb(color: Str) -> Rgb {
  number = color[1..].parse_digits(16) else panic("it's not a color")
  [number >> 16, (number >> 8) % 256, number % 256]
}

fn Path.laid_over(self, under: Rgb, spot: Vec, current: Str) -> Rgb {
  if @stroke != "none" and @passes(spot) { return rgb(@stroke.replace("currentColor", current)) }
  if @fill == "none" or not @surrounds(spot) { return under }
  over = rgb(@fill.replace("currentColor", current))
  var mixed = under
  for i in 0..3 {
    mixed[i] += (F64(over[i] - under[i]) * @opacity).round().to_int_clamped()
  }

  mixed
}

// A spot in the stamp's own coordinates, unless it's too far off for the stamp to reach.
fn Stamp.own(self, spot: Vec) -> Vec? {
  offset = spot - @place
  if offset.length() > 2000.0 { return none }
  angle = -@degrees.to_radians()
  offset.rotate(vec(angle.cos(), angle.sin()))
}

pub fn Scene.color_at(self, pixel: Vec) -> Rgb {
  spot = @corner + pixel / @scale
  var color = [0, 0, 0]
  for slabs in @ground { color = slabs.laid_over(color, spot, "") }
  for stamp in @stamps {
    own = stamp.own(spot) else continue
    for path in @figures[stamp.figure].paths { color = path.laid_over(color, own, stamp.color) }
  }

  color
}

// The number, place and turn of the figure whose own color shows at a pixel. A rim isn't one's own.
pub fn Scene.figure_at(self, pixel: Vec) -> (Text, Vec, F64)? {
  for stamp in reverse @stamps {
    own = stamp.own(@corner + pixel / @scale) else continue
    figure = @figures[stamp.figure]
    top = figure.paths.last_where(
      path => (path.stroke != "none" and path.passes(own))
        or (path.fill != "none" and path.surrounds(own))
    ) else continue
    if top.stroke != "currentColor" and top.fill != "currentColor" { return none }
    return (figure.number, stamp.place, stamp.degrees)
  }

  none
}

// How far a spot of its tile is from a mark's body, which is all that's filled in of a lizard, or
// all of a plain line. That leaves out rims and legs.
pub fn Scene.gap_to_body(self, mark: Int, spot: Vec) -> F64 {
  paths = @figures.first_where(it => it.number == "#mark-{mark}")?.paths else panic("there's none")
  filled = paths.filter(path => path.fill != "none")
  var gap = F64.infinity()
  for path in if filled.is_empty() { paths[paths.size - 1..].list() } else { filled } {
    if path.fill != "none" and path.surrounds(spot) { return 0.0 }
    for dot in path.dots { gap = min(gap, (spot - dot.center).length() - dot.radius) }
    for line in path.lines {
      for i in 1..line.size {
        gap = min(gap, plane.distance_to_segment(spot, line[i - 1], line[i]) - path.width / 2.0)
      }
    }
  }

  max(gap, 0.0)
}

// A browser blends the colors that are within a pixel, even a sliver that's a tenth of one wide.
pub fn Scene.is_by_border(self, pixel: Vec) -> Bool {
  color = @color_at(pixel)
  offsets = [-0.5, 0.5, 0.0, -0.4, 0.4, -0.3, 0.3, -0.2, 0.2, -0.1, 0.1]
  offsets.any(down => offsets.any(across => @color_at(pixel + vec(across, down)) != color))
}
