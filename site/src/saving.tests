import test_tabs { BrowserTab, TestFile, becomes_true, css, open_tab }
import ./helpers { drag, draw_stroke }

with test_tabs

fn download(tab: BrowserTab, choice: Str) -> TestFile {
  before = tab.downloads().size
  tab.click("Save view")
  tab.click(choice)
  expect becomes_true(10s, () => tab.downloads().size > before)
  tab.downloads()[before]
}

fn occurrences(text: Str, part: Str) -> Int { text.split_text(part).list().size - 1 }

test "the SVG file has the view's tiles, marks and colors, and none of the guides" {
  tab = open_tab("/")
  draw_stroke(tab, x: 300.0)
  tab.click("Move")
  drag(tab, (500.0, 400.0), (416.0, 400.0))
  expect tab.count(css(".open-gate")) > 0
  file = download(tab, "SVG drawing")
  svg = file.text()
  expect file.name == "lizards.svg" and svg.contains(`width="908" height="800"`)
  expect occurrences(svg, `<g id="mark-`) == tab.count(css("#marks-thick > g, #marks-thin > g"))
  expect occurrences(svg, `href="#thi`) == tab.count(css(".stage .stamps.marks > path"))
  expect occurrences(svg, `href="#mark-`) == tab.count(css(".coats > path"))
  expect occurrences(svg, `color="#ffc94d"`) == tab.count(css(".coats > .gold"))
  expect not svg.contains("circle")

  // The middle of the floor is 370 pixels from the left and 400 from the top, at 84 to a side.
  expect svg.contains(`<use href="#thick" transform="translate(4406 4763) rotate(72)"`)
}

test "the PNG file is twice the view's size, and changes with its colors" {
  set_time_limit(120s)
  tab = open_tab("/")
  file = download(tab, "PNG picture")
  expect file.name == "lizards.png" and file.body[1..4] == "PNG".bytes
  expect (file.body.be32(16), file.body.be32(20)) == (some(1816), some(1600))
  expect download(tab, "PNG picture").body == file.body
  tab.click("Color all")
  expect download(tab, "PNG picture").body != file.body
}
