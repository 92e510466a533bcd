// The page: it steps the pond 60 times a second, and draws it on each frame.
import browser
import gpu
import graphics
import widgets/tooltips { Tooltips }
import ./page/controls
import ./page/help { Help }
import ./page/keys
import ./page/panel { Panel }
import ./page/portrait { FollowedCard }
import ./page/report { Report }
import ./page/toolbar { Toolbar }
import ./page/touches
import ./picture/scene
import ./pond/following
import ./pond/geometry { Shore }
import ./pond/hand
import ./pond/hunt { Hunt }
import ./pond/meetings
import ./pond/pond { Pond }
import ./pond/population { Population }
import ./pond/splits

// A fish is only moved to another shoal, or eaten, by way of the functions that claim the rules.
claim never uses Population.consider except [meetings.compare_shoals, following.let_go]
claim never uses Population.split_off except [splits.cut]
claim never uses Population.remove_eaten except [Hunt.step]

// Those are only reached from a step or a touch, and a shoal is only cut by a strike or a fork.
claim never uses following.let_go except [hand.apply]
claim never uses meetings.compare_shoals except [Pond.step]
claim never uses Hunt.step except [Pond.step]
claim never uses splits.fork_large_shoals except [Pond.step]
claim never uses splits.cut except [Hunt.step, splits.fork_large_shoals]

// Once the pond is stocked, fish only arrive one by one, and only while there's room.
claim never uses Population.pour_shoal except [Pond.stocked]
claim never uses Population.pour except [Pond.stocked, Pond.pour]

const step_seconds = 1.0 / 60.0
const ms_between_reports = 250.0

// A hidden tab gets no frames, and the pond doesn't catch up on all of that time.
const most_steps_per_frame = 4.0

// Most screens give a frame about once a step. With no time in hand, a frame that came a hair early
// would get no step, and the next would get two. So this part of a step is in hand at the start,
// and again after a gap.
const spare_steps = 0.25

// A GPU is `absent` if the browser has never given the page one, and `away` if it took one back.
type GpuState = unknown | absent | ready | away

var screen: HTMLCanvasElement? = none
var gpu_state = GpuState.unknown
var latest = Report {}

// A browser may take its GPU away, as after a long sleep, and then have none for a while.
task find_gpu {
  loop {
    if await gpu.start() {
      @gpu_state = :ready
      await gpu.lost()
      @gpu_state = :away
    } else if @gpu_state == :unknown {
      @gpu_state = :absent
    }

    await sleep(2s)
  }
}

// Nothing of the pond is kept on the GPU, so it just waits while there's none.
task play {
  run while @screen is some(canvas)

  var pond = Pond.stocked(fit_to_window(canvas), choose_seed())
  var last_frame = await Window.next_frame()
  var unspent = spare_steps * step_seconds
  var next_report = 0.0
  loop {
    now = await Window.next_frame()

    // Steps are all the same length, so what's left over waits for the next frame.
    unspent += (now - last_frame) / 1000.0
    unspent = min(unspent, (most_steps_per_frame + spare_steps) * step_seconds)
    last_frame = now
    if @gpu_state != :ready { continue }

    pond.reshape(fit_to_window(canvas))
    restart_if_asked(edit pond)
    time_before = pond.time
    while unspent >= step_seconds {
      advance(edit pond)
      unspent -= step_seconds
    }

    scene.draw(pond, canvas, F32(pond.time - time_before), controls.chosen_view)

    // The figures can lag a little, but the panel mustn't go on saying that all is calm.
    if now >= next_report or (@latest.is_calm and not pond.is_calm()) {
      @latest.update(pond)
      next_report = now + ms_between_reports
    }
  }
}

fn advance(edit pond: Pond) {
  for (gesture, at) in touches.take_gestures(pond.shore) {
    hand.apply(edit pond, gesture, at, F32(step_seconds))
  }

  if not controls.is_paused { pond.step(F32(step_seconds)) }
}

fn restart_if_asked(edit pond: Pond) {
  restart = controls.take_restart() else return
  @latest.history.clear()
  pond = match restart {
    :empty => Pond.empty(pond.shore, choose_seed())
    :stocked => Pond.stocked(pond.shore, choose_seed())
  }

  // Someone who has emptied the pond needs time to fill it in their own way.
  if restart == :empty { pond.hunt.pike.send_to_rest() }
}

// An address that ends in `?seed=7` always gives the same pond.
fn choose_seed() -> Int {
  (_, seed) = Window.address().cut_text("?seed=")
  seed?.to_int() else Random.below(1_000_000)
}

fn fit_to_window(canvas: HTMLCanvasElement) -> Shore {
  graphics.resize_to_display(canvas)
  Shore(F32(max(canvas.width, 1)) / F32(max(canvas.height, 1)))
}

view Page() {
  <main class="dark" on.keydown={keys.press_anywhere(event)}>
    <PondCanvas/>
    if @gpu_state == :absent {
      <p class="no-gpu" role="alert">"This pond needs a browser that has WebGPU."</p>
    } else if @gpu_state == :away {
      <p class="no-gpu" role="alert">"Waiting for the graphics to come back."</p>
    } else {
      <div class="cards">
        <Panel latest={@latest}/>
        <FollowedCard followed={@latest.followed}/>
      </div>
      <Toolbar is_full={@latest.is_full}/>
    }
    if controls.is_help_open { <Help on.close={controls.show_help(false)}/> }
    <Tooltips/>
  </main>
}

view PondCanvas() {
  <canvas
    role="img"
    aria-label="A pond seen from above, with shoals of colored fish and a pike. The arrow keys aim, and Space touches the water."
    tabindex="0"
    on.mount={@screen = element}
    on.pointerdown={
      touches.point(event)
      if event.button == 0 { touches.press(:pointer(event.id)) }
    }
    on.pointermove={touches.point(event)}
    on.pointerup={touches.lift(:pointer(event.id))}
    on.pointercancel={touches.lift(:pointer(event.id))}
    on.keydown={keys.press_on_water(event)}
    on.keyup={if event.key == " " { touches.lift(:space_bar) }}
    on.blur={touches.cancel()}
  ></canvas>
  <div
    class="aim"
    style.left="{touches.aim.at.x * 100}%"
    style.top="{touches.aim.at.y * 100}%"
  ></div>
}
