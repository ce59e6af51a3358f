// The floor on the screen.
import browser
import extra/gestures
import ./aiming { Aim }
import ./artwork { Stamps }
import ./choosing { Highlight }
import ./coats { Coats }
import ./guides { GuideMarkers, MeetingsOnFloor, ParentDiamonds }
import ./hand
import ./picture/ground
import ./picture/paths
import ./press
import ./rules/plane { Vec, vec }
import ./viewport

fn measure(element: HTMLElement) {
  ResizeObserver(_ => viewport.resize(F64(element.client_width), F64(element.client_height)))
    .observe(element)
}

fn aim_at(spot: Vec) -> Aim { Aim { surface: :floor, spot, scale: viewport.eye.scale() } }

fn aim_of(event: PointerEvent) -> Aim { aim_at(viewport.spot_under(event)) }

fn steer(event: KeyEvent) {
  motion = gestures.key(event, viewport.frame.width, viewport.frame.height) else return
  event.prevent_default()
  viewport.follow(motion)
}

pub view Stage() {
  <div
    class="stage tool-{hand.tool.name}"
    role="application"
    aria-label="The floor"
    tabindex="0"
    on.mount={measure(element)}
    on.pointerdown={press.begin(event, aim_of(event))}
    on.pointermove={press.move(event, aim_of(event))}
    on.pointerup={press.lift(event, aim_of(event))}
    on.pointercancel={press.cancel(event, :floor)}
    on.contextmenu.prevent={}
    on.wheel.prevent={viewport.follow(gestures.wheel(event, always_zooms: true))}
    on.keydown={steer(event)}
    on.keydown.enter={hand.touch(aim_at(viewport.eye.center))}
  >
    <Sheet>
      <Ground/>
      <Stamps name="marks" tiles={viewport.tiles} origin={viewport.origin}/>
      <Coats/>
    </Sheet>

    // The stroke has a sheet of its own, so that the floor under it isn't painted again at each
    // move.
    <Sheet>
      <GuideMarkers/>
      <ParentDiamonds/>
      <Stamps name="draft" tiles={viewport.tiles} origin={viewport.origin}/>
      <Stamps name="guides" tiles={viewport.tiles} origin={viewport.origin}/>
      <g class="meetings-on-floor"><MeetingsOnFloor/></g>
      if choosing.chosen is some(choice) and choice.tile is some(tile) {
        <g transform={paths.placement(tile, viewport.origin)}>
          <Highlight mark={press.marks_shown[choice.index]}/>
        </g>
      }
    </Sheet>
  </div>
}

// A picture of the floor that's a little larger than the view, and slides under it.
view Sheet(children: view()) {
  live area = viewport.sheet
  live scale = viewport.eye.scale()
  live corner = viewport.eye.pixel_of(vec(F64(@area.left), F64(@area.top)), viewport.frame)

  <svg
    class="sheet"
    aria-hidden="true"
    viewBox={paths.view_box(@area, viewport.origin)}
    width={F64(@area.right - @area.left) * @scale}
    height={F64(@area.bottom - @area.top) * @scale}
    style.transform="translate({@corner.x}px, {@corner.y}px)"
  >
    children()
  </svg>
}

view Ground() {
  <g class="ground" stroke={ground.grout} stroke-width={ground.grout_width}>
    for i, glaze in ground.glazes(viewport.tiles, viewport.origin) key i {
      <path d={glaze.path} fill={glaze.color}/>
    }
  </g>
}
