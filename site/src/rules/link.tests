import ./patterns
import ./plane { vec }

test "a link gives back its design and its view" (x: i32, y: i32) {
  shared = Shared {
    design: patterns.opening,
    camera: Camera { center: vec(F64(x) / 7.0, F64(y)), zoom: 51.5 },
  }

  expect decode(encode(shared)) == shared
}

test "a link that's cut short is refused" (cut: u16) {
  whole = encode(Shared { design: patterns.opening, camera: Camera {} })
  expect decode(whole[..Int(cut) % whole.size]) is none
}

test "a mark with an end on the other tile's edge is refused" {
  sound = json.encode(Shared { design: Design.of(patterns.marks_of(:ribbons)), camera: Camera {} })
  expect decode(codec.base64_url(sound)) is not none
  expect decode(codec.base64_url(sound.replace(`"edge":"a"`, `"edge":"e"`))) is none
}
