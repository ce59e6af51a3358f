// Buttons for getting about the floor, and for seeing how it was built.
import icons { Icon }
import ./buttons { IconButton }
import ./guides
import ./rules/camera
import ./viewport

const zoom_step = 1.5

pub view Compass() {
  <div class="tray compass" role="group" aria-label="View">
    <IconButton
      label="Zoom in"
      disabled={viewport.eye.zoom >= camera.closest_zoom}
      on.click={viewport.zoom_by(zoom_step)}
    >
      <Icon name={icons.plus}/>
    </IconButton>
    <IconButton
      label="Zoom out"
      disabled={viewport.eye.zoom <= viewport.frame.farthest_zoom()}
      on.click={viewport.zoom_by(1.0 / zoom_step)}
    >
      <Icon name={icons.minus}/>
    </IconButton>
    <IconButton label="Back to the middle" on.click={viewport.go_home()}>
      <Icon name={icons.locate_fixed}/>
    </IconButton>
    <IconButton label="Jump far away" on.click={viewport.jump_far_away()}>
      <Icon name={icons.dices}/>
    </IconButton>
    <IconButton
      label="Show the larger diamonds"
      aria-pressed={guides.parent_level > 0}
      on.click={guides.next_parent_level()}
    >
      <Icon name={icons.layers}/>
    </IconButton>
  </div>
}
