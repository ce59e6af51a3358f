// The floor on the screen.
import browser
import extra/gestures
import ./artwork { Stamps }
import ./picture/ground
import ./picture/paths
import ./rules/plane { vec }
import ./viewport

fn measure(element: HTMLElement) {
  ResizeObserver(_ => viewport.resize(F64(element.client_width), F64(element.client_height)))
    .observe(element)
}

pub view Stage() {
  var pointers = gestures.Pointers.new()

  <div
    class="stage"
    role="application"
    aria-label="The floor"
    tabindex="0"
    on.mount={measure(element)}
    on.pointerdown={@pointers.press(event)}
    on.pointermove={if @pointers.move(event) is some(motion) { viewport.follow(motion) }}
    on.pointerup={@pointers.lift(event)}
    on.pointercancel={@pointers.cancel(event)}
    on.wheel.prevent={viewport.follow(gestures.wheel(event, always_zooms: true))}
    on.keydown={
      motion = gestures.key(event, viewport.frame.width, viewport.frame.height) else return
      event.prevent_default()
      viewport.follow(motion)
    }
  >
    <Sheet><Ground/><Stamps name="marks" tiles={viewport.tiles} origin={viewport.origin}/></Sheet>
  </div>
}

// A picture of the floor that's a little larger than the view, and slides under it.
view Sheet(children: view()) {
  live area = viewport.sheet
  live scale = viewport.eye.scale()
  live corner = viewport.eye.pixel_of(vec(F64(@area.left), F64(@area.top)), viewport.frame)

  <svg
    class="sheet"
    aria-hidden="true"
    viewBox={paths.view_box(@area, viewport.origin)}
    width={F64(@area.right - @area.left) * @scale}
    height={F64(@area.bottom - @area.top) * @scale}
    style.transform="translate({@corner.x}px, {@corner.y}px)"
  >
    children()
  </svg>
}

view Ground() {
  <g class="ground" stroke={ground.grout} stroke-width={ground.grout_width}>
    for i, glaze in ground.glazes(viewport.tiles, viewport.origin) key i {
      <path d={glaze.path} fill={glaze.color}/>
    }
  </g>
}
