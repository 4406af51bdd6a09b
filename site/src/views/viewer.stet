// The picture's frame, and the ways to turn it.
import icons { Icon }
import extra/gestures { Motion }
import ../observer
import ../orbit/ellipse { Ellipse }
import ../orbit/instant { Instant }
import ../orbit/orbit { Orbit }
import ../orbit/position { Position }
import ../picture/camera { Camera }
import ../picture/highlight
import ../picture/scene
import ../session
import ../words/names
import ./drawing { Drawing }
import ./timeline { Timeline }
import ./warnings { ClearanceFlag, Reentry }

const picture_size = 600.0
const orbit_radius = 260.0
const degrees_per_pixel = 0.35
const zoom_step = 1.5
const glide_milliseconds = 600.0

// The view is set by the ellipse `as_pasted`, so that a slider moves the orbit and not the camera.
pub view Viewer(name: Str, as_pasted: Ellipse, orbit: Orbit, shown: Instant, position: Position) {
  var pointers = gestures.Pointers.new()
  var moved: Camera? = none

  live viewpoint = @moved else scene.opening_view(as_pasted)
  live reach = max(scene.bounds(as_pasted).radius, scene.bounds(orbit.at_epoch).radius)
  live lens = @viewpoint.lens(orbit_radius / @reach)

  // This leaves out the zoom, so that zooming closes in on the Earth.
  live middle = @lens.project(scene.bounds(position.ellipse).middle) / @viewpoint.zoom

  live caption = highlight.caption(position, session.selected)

  task start_afresh {
    restart on session.lines_id

    move_to(none)
  }

  fn move_to(place: Camera?) {
    face_on.stop()
    @moved = place
  }

  action face_on() {
    restart if running

    from = @viewpoint
    direction = highlight.face_on(position.ellipse, session.selected)
    start = await Window.next_frame()
    var share = 0.0
    while share < 1.0 {
      share = min((await Window.next_frame() - start) / glide_milliseconds, 1.0)
      @moved = from.toward(direction, share * (2.0 - share))
    }
  }

  fn follow(motion: Motion) {
    move_to(
      @viewpoint.turned(motion.dx * degrees_per_pixel, motion.dy * degrees_per_pixel)
        .zoomed(motion.scale)
    )
  }

  fn follow_key(event: KeyEvent) {
    motion = gestures.key(event, picture_size / 2.0, picture_size / 2.0) else return
    event.prevent_default()
    follow(motion)
  }

  // The wheel by itself is left to scroll the page.
  fn follow_wheel(event: PointerEvent) {
    if not event.ctrl and not event.meta { return }
    event.prevent_default()
    follow(gestures.wheel(event))
  }

  <section class="panel viewer" aria-label="The orbit">
    <div class="frame">
      <svg
        class="space"
        viewBox="{@middle.x - picture_size / 2.0} {@middle.y - picture_size / 2.0} {picture_size} {picture_size}"
        role="img"
        aria-label="The orbit around the Earth. Drag it or use the arrow keys to turn it."
        tabindex="0"
        on.pointerdown={if event.button == 0 { @pointers.press(event) }}
        on.pointermove={if @pointers.move(event) is some(motion) { follow(motion) }}
        on.pointerup={@pointers.lift(event)}
        on.pointercancel={@pointers.cancel(event)}
        on.keydown={follow_key(event)}
        on.wheel={follow_wheel(event)}
      >
        <Drawing
          position={position}
          is_flagged={orbit.passes_inside_earth}
          site={observer.place}
          selected={session.selected}
          lens={@lens}
        />
      </svg>
      <p class="caption {names.tone(session.selected)}">{@caption else ""}</p>
      <Reentry orbit={orbit} class="by-time" role="alert"/>
    </div>
    <header>
      <hgroup>
        <h2>
          <span class="name">{name}</span> if session.is_altered { "(altered)" }
        </h2>
        <p>"Drag to turn"</p>
      </hgroup>
      <div class="tools">
        <button
          class="small ghost"
          data-tip="Look straight at what’s selected"
          on.click={face_on()}
        >
          "Face on"
        </button>
        <button class="small ghost" disabled={@moved is none} on.click={move_to(none)}>
          "Reset view"
        </button>
        <button
          class="small ghost icon"
          aria-label="Zoom out"
          disabled={@viewpoint.zoom <= camera.least_zoom}
          on.click={move_to(@viewpoint.zoomed(1.0 / zoom_step))}
        >
          <Icon name={icons.zoom_out}/>
        </button>
        <button
          class="small ghost icon"
          aria-label="Zoom in"
          disabled={@viewpoint.zoom >= camera.most_zoom}
          on.click={move_to(@viewpoint.zoomed(zoom_step))}
        >
          <Icon name={icons.zoom_in}/>
        </button>
      </div>
    </header>
    <div class="notice"><ClearanceFlag orbit={orbit}/></div>
    <Timeline epoch={orbit.epoch} shown={shown}/>
  </section>
}
