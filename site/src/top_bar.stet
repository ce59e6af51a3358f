// The buttons and menus along the top of the floor.
import icons { Icon }
import widgets/menus { Menu, MenuItem }
import ./buttons { IconButton }
import ./coats
import ./commands
import ./drawing
import ./replacing
import ./rules/patterns { Pattern }
import ./saving
import ./sharing

pub view TopBar() {
  <div class="top-bar">
    <div class="tray">
      <PatternMenu/>
      <button
        class="ghost"
        aria-label="Clear"
        disabled={drawing.drawn.is_empty()}
        on.click={replacing.start_over(:bare)}
      >
        <Icon name={icons.trash_2}/>
        <span>"Clear"</span>
      </button>
      <button
        class="ghost"
        aria-label="Color all"
        data-tip="Color ribbons by their direction, and other creatures by their length"
        aria-pressed={coats.colors_all}
        on.click={coats.set_colors_all(not coats.colors_all)}
      >
        <Icon name={icons.palette}/>
        <span>"Color all"</span>
      </button>
    </div>
    <div class="tray">
      <IconButton label="How it works" on.click={commands.open_help()}>
        <Icon name={icons.circle_question_mark}/>
      </IconButton>
      <SaveMenu/>
    </div>
  </div>
}

view PatternMenu() {
  <Menu class="ghost" aria-label="Patterns">
    view label() {
      <Icon name={icons.shapes}/>
      <span>"Patterns"</span>
    }

    for pattern in Pattern.all {
      <MenuItem aria-label={pattern.label} on.click={replacing.start_over(:pattern(pattern))}>
        <Choice label={pattern.label} about={pattern.about}/>
      </MenuItem>
    }
    <MenuItem aria-label="Surprise me" on.click={replacing.start_over(:surprise)}>
      <Choice label="Surprise me" about="New lizards each time"/>
    </MenuItem>
  </Menu>
}

view SaveMenu() {
  <Menu class="primary" aria-label="Save view">
    view label() {
      <Icon name={icons.download}/>
      <span>"Save view"</span>
    }

    <MenuItem aria-label="PNG picture" on.click={saving.save_png()}>
      <Choice label="PNG picture" about="To send, or to use as a wallpaper"/>
    </MenuItem>
    <MenuItem aria-label="SVG drawing" on.click={saving.save_svg()}>
      <Choice label="SVG drawing" about="To print at any size, or to edit"/>
    </MenuItem>
    <MenuItem aria-label="Copy a link" on.click={sharing.copy_link()}>
      <Choice label="Copy a link" about="To come back here, or to show a friend"/>
    </MenuItem>
  </Menu>
}

view Choice(label: Str, about: Str) {
  <span class="choice">{label}<small>{about}</small></span>
}
