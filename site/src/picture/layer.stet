// One SVG path of a mark's picture. The page and the saved file are both drawn from these.
pub data Layer {
  path: Text,
  fill: Literal = "none",
  stroke: Literal = "none",
  width: Int = 0,
  opacity: F64 = 1.0,
}

// Whatever color the mark is shown in, which is its ink or its creature's paint.
pub const skin: Literal = "currentColor"

// A dark rim shows which of two marks passes over the other.
pub const rim: Literal = "#081a20"
