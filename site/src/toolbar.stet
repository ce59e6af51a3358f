// The tools, along the bottom of the floor.
import icons { Icon }
import ./buttons { IconButton }
import ./choosing
import ./drawing
import ./hand { Tool }
import ./remarks
import ./rules/marks { Ink }
import ./rules/paint { Paint }

pub view Toolbar() {
  <div class="dock">
    <div class="above-tools">
      <p class="hint" class.remark={remarks.latest is not none} role="status">
        {remarks.latest else hand.tool.hint}
      </p>
      if choosing.chosen?.mark.brush == :lizard {
        <button class="small turn-round" on.click={choosing.reshape(:turn_round)}>
          <Icon name={icons.arrow_left_right}/>
          "Turn round"
        </button>
      }
    </div>
    <div class="tray">
      <div class="tools" role="group" aria-label="Tools">
        for tool in Tool.all {
          <button class="ghost" aria-pressed={hand.tool == tool} on.click={hand.pick_tool(tool)}>
            <ToolIcon tool={tool}/>
            <span>{tool.label}</span>
          </button>
        }
      </div>
      if hand.tool.brush is not none or choosing.chosen is not none { <Inks/> } else { <Paints/> }
      <div class="steps">
        <IconButton
          label="Undo"
          disabled={not drawing.history.can_undo()}
          on.click={drawing.step_back()}
        >
          <Icon name={icons.undo_2}/>
        </IconButton>
        <IconButton
          label="Redo"
          disabled={not drawing.history.can_redo()}
          on.click={drawing.step_forward()}
        >
          <Icon name={icons.redo_2}/>
        </IconButton>
      </div>
    </div>
  </div>
}

view Inks() {
  <div class="swatches" role="group" aria-label="Inks">
    for ink in Ink.all {
      <Swatch
        label={ink.label}
        color={ink.color}
        is_chosen={(choosing.chosen?.mark.ink else hand.ink) == ink}
        on.click={hand.pick_ink(ink)}
      />
    }
  </div>
}

view Paints() {
  <div class="swatches" role="group" aria-label="Paints">
    for paint in Paint.all {
      <Swatch
        label={paint.label}
        color={paint.color}
        is_chosen={hand.paint == paint}
        on.click={hand.pick_paint(paint)}
      />
    }
  </div>
}

view ToolIcon(tool: Tool) {
  match tool {
    :lizard => <Icon name={icons.worm}/>
    :line => <Icon name={icons.pen_line}/>
    :color => <Icon name={icons.paint_bucket}/>
    :erase => <Icon name={icons.eraser}/>
    :move => <Icon name={icons.hand}/>
    :reshape => <Icon name={icons.spline}/>
  }
}

view Swatch(label: Str, color: Literal, is_chosen: Bool, ...button) {
  <button
    class="plain swatch"
    aria-label={label}
    data-tip={label}
    aria-pressed={is_chosen}
    style.color={color}
    ...
  />
}
