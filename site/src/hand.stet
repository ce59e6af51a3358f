// The tool, the ink and the paint that are in the person's hand.
import ./aiming { Aim }
import ./choosing
import ./coats
import ./drawing
import ./press
import ./remarks
import ./rules/marks { Brush, Ink }
import ./rules/paint { Paint }

pub table Tool | label: Str | key: Str | brush: Brush? | hint: Str {
  lizard       | "Lizard"   | "z"      | :lizard       | "Drag from tail to head to draw a lizard. Touch one to color it."
  line         | "Line"     | "l"      | :line         | "Drag anywhere to draw a line. Touch one to color it."
  color        | "Color"    | "c"      | none          | "Touch a line to color its whole shape. Touch it again to wash it."
  erase        | "Erase"    | "e"      | none          | "Touch a mark or rub over it, and it leaves every tile."
  move         | "Move"     | "m"      | none          | "Drag to cross the floor. Scroll or pinch to zoom."
  reshape      | "Reshape"  | "r"      | none          | "Touch a mark to choose it. Drag its body to bend it, or an end to move that."
}

pub var tool = Tool.lizard
pub var ink = Ink.bone
pub var paint = Paint.coral

pub fn pick_tool(chosen: Tool) {
  @tool = chosen
  if chosen != :reshape {
    press.drop_gesture_if_drag()
    choosing.let_go()
  }

  remarks.dismiss()
}

// The ink goes on the chosen mark if there is one, and otherwise on the pen.
pub fn pick_ink(chosen: Ink) {
  if choosing.chosen is none { @ink = chosen } else { choosing.reshape(:ink(chosen)) }
}

pub fn pick_paint(chosen: Paint) {
  @paint = chosen
  if @tool is :erase | :reshape { pick_tool(:color) }
}

// A touch erases a mark with the eraser, and chooses it with Reshape. With any other tool it colors
// the mark's creature, which a tile by itself doesn't have.
pub fn touch(aim: Aim) {
  piece = aim.piece() else return choosing.let_go()
  match @tool {
    :erase => drawing.erase([drawing.drawn[piece.mark]])
    :reshape => choosing.choose(piece, aim.surface)
    else => if aim.surface == :floor { coats.touch(piece, @paint) }
  }
}
