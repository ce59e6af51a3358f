// The tools, along the bottom of the floor.
import icons { Icon }
import ./drawing
import ./hand { Tool }
import ./rules/marks { Ink }

pub view Toolbar() {
  <div class="dock">
    <p class="hint" role="status">{hand.tool.hint}</p>
    <div class="tray">
      <div class="tools" role="group" aria-label="Tools">
        for tool in Tool.all {
          <button class="ghost" aria-pressed={hand.tool == tool} on.click={hand.pick(tool)}>
            <ToolIcon tool={tool}/>
            <span>{tool.label}</span>
          </button>
        }
      </div>
      <div class="swatches" role="group" aria-label="Inks">
        for ink in Ink.all {
          <Swatch
            label={ink.label}
            color={ink.color}
            is_chosen={hand.ink == ink}
            on.click={hand.dip(ink)}
          />
        }
      </div>
      <div class="steps">
        <button
          class="ghost icon"
          aria-label="Undo"
          data-tip="Undo"
          disabled={not drawing.history.can_undo()}
          on.click={drawing.step_back()}
        >
          <Icon name={icons.undo_2}/>
        </button>
        <button
          class="ghost icon"
          aria-label="Redo"
          data-tip="Redo"
          disabled={not drawing.history.can_redo()}
          on.click={drawing.step_forward()}
        >
          <Icon name={icons.redo_2}/>
        </button>
      </div>
    </div>
  </div>
}

view ToolIcon(tool: Tool) {
  match tool {
    :lizard => <Icon name={icons.worm}/>
    :line => <Icon name={icons.pen_line}/>
    :erase => <Icon name={icons.eraser}/>
    :move => <Icon name={icons.hand}/>
  }
}

view Swatch(label: Str, color: Literal, is_chosen: Bool, ...button) {
  <button
    class="plain swatch"
    aria-label={label}
    data-tip={label}
    aria-pressed={is_chosen}
    style.color={color}
    ...
  />
}
