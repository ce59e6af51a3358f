import ../rules/marks { End }
import ../rules/samples { at, inside, lizard }

fn has_eyes(start: End, finish: End) -> Bool {
  layers(lizard(start, finish)).any(it => it.fill == "#fff6dc")
}

test "only a lizard that finishes inside its tile has a head" {
  (tip, on_edge) = (inside(600, 500), at(:a, 500))
  expect has_eyes(on_edge, tip) and not has_eyes(tip, on_edge)
}
