import test_tabs { BrowserTab, css, open_blank_tab, open_tab }
import ./helpers {
  count_colored, download, drag, draw_stroke, pick_pattern, the_floor, tile_count, visit_with,
}
import ./picture/png { Rgb }
import ./rules/camera { Camera }
import ./rules/marks { Ink }
import ./rules/paint { Paint }
import ./rules/patterns
import ./rules/plane { Vec, vec }
import ./scene { rgb }

with test_tabs

fn occurrences(text: Str, part: Str) -> Int { text.split_text(part).list().size - 1 }

test "the SVG file has the view's tiles, marks and colors, and none of the guides" {
  tab = open_tab("/")
  draw_stroke(tab, x: 300.0)
  tab.click("Move")
  drag(tab, (500.0, 400.0), (416.0, 400.0))
  expect tab.count(css(".open-gate")) > 0
  file = download(tab, "SVG drawing")
  svg = file.text()
  expect file.name == "lizards.svg" and svg.contains(`width="908" height="800"`)
  expect occurrences(svg, `<g id="mark-`) == tab.count(css("#marks-thick > g, #marks-thin > g"))
  expect occurrences(svg, `href="#thi`) == tile_count(tab)
  expect occurrences(svg, `href="#mark-`) == tab.count(css(".coats > path"))
  expect occurrences(svg, `color="#ffc94d"`) == count_colored(tab, :gold)
  expect not svg.contains("circle")

  // The middle of the floor is 370 pixels from the left and 400 from the top, at 84 to a side.
  expect svg.contains(`<use href="#thick" transform="translate(4406 4763) rotate(72)"`)
}

test "the PNG file is twice the view's size, and changes with its colors" {
  set_time_limit(120s)
  tab = open_tab("/")
  file = download(tab, "PNG picture")
  expect file.name == "lizards.png" and file.body[1..4] == "PNG".bytes
  expect (file.body.be32(16), file.body.be32(20)) == (some(1816), some(1600))
  expect download(tab, "PNG picture").body == file.body
  tab.click("Color all")
  expect download(tab, "PNG picture").body != file.body
}

// Lizards in five colors, with bare ones between them and lines that cross them, from close up.
fn open_close_up(center: Vec) -> BrowserTab {
  var made = copy patterns.opening
  expect made.add(patterns.marks_of(:ribbons))
  tab = open_blank_tab()
  tab.resize(1100, 600)
  visit_with(tab, made, camera: Camera { center, zoom: 170.0 })
  tab
}

// Compares a file's colors with the page's all over the view, and returns those that were seen.
fn compare_with_page(tab: BrowserTab, color_at: fn(Vec) -> Rgb) -> Set<Rgb> {
  (page, stage) = (scene.on_page(tab), tab.bounding_box(the_floor))
  var seen = Set<Rgb>(), wrong = List<(Int, Int)>()
  for y in 0..stage.height.to_int_clamped() by 11 {
    for x in y % 7..stage.width.to_int_clamped() by 11 {
      // This is the middle of one of the PNG's pixels, which are half as wide as the page's.
      pixel = vec(F64(x) + 0.25, F64(y) + 0.25)
      (found, wanted) = (color_at(pixel), page.color_at(pixel))

      // The spots on a lizard are blended with its skin, which may be rounded either way.
      if [0, 1, 2].all(i => (found[i] - wanted[i]).abs() <= 1) {
        seen.add(wanted)
      } else if not page.is_by_border(pixel) {
        wrong.push((x, y))
      }
    }
  }

  expect wrong == []
  seen
}

type Format = png | svg

fn compare_file_with_page(tab: BrowserTab, format: Format) -> Set<Rgb> {
  if format == :svg {
    drawn = scene.in_svg(download(tab, "SVG drawing").text())
    return compare_with_page(tab, pixel => drawn.color_at(pixel))
  }

  picture = png.decode(download(tab, "PNG picture").body)
  compare_with_page(
    tab,
    pixel => picture.color_at((2.0 * pixel.x).to_int_clamped(), (2.0 * pixel.y).to_int_clamped()),
  )
}

test "a saved picture has the page's tiles, marks and colors at each point" {
  set_time_limit(120s)
  seen = compare_file_with_page(open_close_up(vec(900.0, 400.0)), each(Format.png, Format.svg))
  expect [Ink.jade, :slate].all(ink => seen.has(rgb(ink.color)))
  expect seen.has(rgb(Paint.gold.color))
    and Paint.all.count(paint => seen.has(rgb(paint.color))) >= 3
}

test "a picture that's saved far from the middle, with Color all on, matches the page" {
  set_time_limit(120s)
  tab = open_close_up(vec(-312_345_678.0, 298_765_432.0))
  tab.click("Color all")
  seen = compare_file_with_page(tab, each(Format.png, Format.svg))
  expect Paint.all.count(paint => seen.has(rgb(paint.color))) >= 3
}

test "a saved picture of Ribbons has the colors that Color all gives them" {
  set_time_limit(120s)
  tab = open_tab("/")
  pick_pattern(tab, "Ribbons")
  tab.click("Color all")
  seen = compare_file_with_page(tab, each(Format.png, Format.svg))
  expect Paint.all.all(paint => seen.has(rgb(paint.color)) == (paint != :gold))
}
