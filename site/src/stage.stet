// The floor on the screen.
import browser
import extra/gestures
import ./artwork { Stamps }
import ./choosing { Highlight }
import ./coats { Coats }
import ./guides { GuideMarkers, MeetingsOnFloor, ParentDiamonds }
import ./hand
import ./picture/ground
import ./picture/paths
import ./rules/plane { vec }
import ./viewport

fn measure(element: HTMLElement) {
  ResizeObserver(_ => viewport.resize(F64(element.client_width), F64(element.client_height)))
    .observe(element)
}

var pointers = gestures.Pointers.new()
var is_panning = false

// One pointer uses the tool. A second finger or another button always moves the floor, and so does
// Reshape on bare ground.
fn press(event: PointerEvent) {
  @pointers.press(event)
  hand.abandon()
  @is_panning = @pointers.count() > 1 or event.button != 0 or not hand.makes_strokes
  if not @is_panning {
    hand.begin(:floor, viewport.spot_under(event), viewport.eye.scale())
    @is_panning = hand.has_missed
  }
}

fn move(event: PointerEvent) {
  motion = @pointers.move(event) else return
  if @is_panning {
    viewport.follow(motion)
  } else if hand.is_sketching_on(:floor) {
    hand.extend(viewport.spot_under(event))
  }
}

fn lift(event: PointerEvent) {
  was_dropped = not @is_panning and not hand.is_sketching_on(:floor)
  if @pointers.lift(event) and event.button == 0 and not was_dropped {
    hand.abandon()
    hand.touch(:floor, viewport.spot_under(event), viewport.eye.scale())
  } else if hand.is_sketching_on(:floor) {
    hand.finish()
  }
}

// The pointers that are down do nothing more, even as they're lifted.
pub fn drop_press() {
  @is_panning = false
  if hand.is_sketching_on(:floor) { hand.abandon() }
}

fn steer(event: KeyEvent) {
  motion = gestures.key(event, viewport.frame.width, viewport.frame.height) else return
  event.prevent_default()
  viewport.follow(motion)
}

pub view Stage() {
  <div
    class="stage tool-{hand.tool.name}"
    role="application"
    aria-label="The floor"
    tabindex="0"
    on.mount={measure(element)}
    on.pointerdown={press(event)}
    on.pointermove={move(event)}
    on.pointerup={lift(event)}
    on.pointercancel={
      @pointers.cancel(event)
      hand.abandon()
    }
    on.contextmenu.prevent={}
    on.wheel.prevent={viewport.follow(gestures.wheel(event, always_zooms: true))}
    on.keydown={steer(event)}
    on.keydown.enter={hand.touch(:floor, viewport.eye.center, viewport.eye.scale())}
  >
    <Sheet>
      <Ground/>
      <Stamps name="marks" tiles={viewport.tiles} origin={viewport.origin}/>
      <Coats/>
    </Sheet>

    // The stroke has a sheet of its own, so that the floor under it isn't painted again at each
    // move.
    <Sheet>
      <GuideMarkers/>
      <ParentDiamonds/>
      <Stamps name="draft" tiles={viewport.tiles} origin={viewport.origin}/>
      <Stamps name="guides" tiles={viewport.tiles} origin={viewport.origin}/>
      <g class="meetings-on-floor"><MeetingsOnFloor/></g>
      if choosing.chosen is some(choice) and choice.tile is some(tile) {
        <g transform={paths.placement(tile, viewport.origin)}>
          <Highlight mark={hand.marks_shown[choice.index]}/>
        </g>
      }
    </Sheet>
  </div>
}

// A picture of the floor that's a little larger than the view, and slides under it.
view Sheet(children: view()) {
  live area = viewport.sheet
  live scale = viewport.eye.scale()
  live corner = viewport.eye.pixel_of(vec(F64(@area.left), F64(@area.top)), viewport.frame)

  <svg
    class="sheet"
    aria-hidden="true"
    viewBox={paths.view_box(@area, viewport.origin)}
    width={F64(@area.right - @area.left) * @scale}
    height={F64(@area.bottom - @area.top) * @scale}
    style.transform="translate({@corner.x}px, {@corner.y}px)"
  >
    children()
  </svg>
}

view Ground() {
  <g class="ground" stroke={ground.grout} stroke-width={ground.grout_width}>
    for i, glaze in ground.glazes(viewport.tiles, viewport.origin) key i {
      <path d={glaze.path} fill={glaze.color}/>
    }
  </g>
}
