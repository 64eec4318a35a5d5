// The page: it finds a GPU, and then moves the world on and draws it at each frame.
import browser
import gpu
import graphics
import icons { Icon }
import shading { vec2 }
import widgets/tooltips
import ./page/card { Card }
import ./page/keys
import ./page/panels
import ./page/pointer
import ./page/readout { Key, Readout }
import ./page/session
import ./page/toolbar { Toolbar }
import ./page/tools
import ./page/viewport
import ./page/watched
import ./picture/scene

// A hidden tab gets no frames, and the world shouldn't rush to catch up afterward.
const longest_frame_ms = 250.0

var screen: HTMLCanvasElement? = none
var has_gpu: Bool? = none

// A browser may take its GPU away, as after a long sleep, and then have none for a while.
task find_gpu {
  loop {
    @has_gpu = await gpu.start()
    if @has_gpu == true {
      await gpu.lost()
      @has_gpu = none
    }

    await sleep(2s)
  }
}

task play {
  run while @has_gpu == true and @screen is some(canvas)

  var last_frame = await Window.next_frame()
  loop {
    now = await Window.next_frame()
    graphics.resize_to_display(canvas)
    session.resize(vec2(F32(max(canvas.client_width, 1)), F32(max(canvas.client_height, 1))))
    session.pass_time(F32(min(now - last_frame, longest_frame_ms) / 1000.0))
    last_frame = now
    scene.draw(
      canvas, watched.world, session.camera, watched.followed_id, watched.followed_outlook,
      session.between,
    )
  }
}

view Page() {
  <main
    class="light"
    class.after-dark={0.2 < watched.world.day.night_progress() < 0.8}
    on.keydown={toolbar.press_key(event)}
  >
    <canvas
      class={tools.chosen.name}
      class.enlarged={viewport.is_page_enlarged}
      role="img"
      aria-label="Silver ants foraging around their nest, on dunes at noon"
      on.mount={@screen = element}
      tabindex="0"
      on.keydown={keys.press(event)}
      on.blur={keys.lose_focus()}
      on.pointerdown={pointer.begin(event)}
      on.pointermove={pointer.move(event)}
      on.pointerup={pointer.end(event)}
      on.pointercancel={pointer.cancel(event)}
      // A finger's tap would end in a click, on any button that it had just brought up there.
      on.touchend={event.prevent_default()}
      on.wheel={viewport.turn_wheel(event)}
    ></canvas>
    <div class="crosshairs" style.left="{keys.crosshairs.x}px" style.top="{keys.crosshairs.y}px">
      <Icon name={icons.crosshair}/>
    </div>
    // All that can be pressed in here counts as a panel, the dialog and its backdrop included.
    <div on.pointerdown={pointer.begin_on_panel(event)} on.pointerup={panels.note_contact(event)}>
      <Readout/>
      if watched.followed is some(who) { <Card who={who}/> }
      <Toolbar><Key/></Toolbar>
    </div>
    <tooltips.Tooltips/>
    if @has_gpu == false {
      <p class="alert">"This page needs a browser that has WebGPU."</p>
    }
  </main>
}
