// Puts the picture together, from the bed of the pond up to its surface.
import browser
import gpu
import graphics { Frame, RenderPass, Texture }
import shading { black, smoothstep, transparent }
import ../pond/pond { Pond }
import ./bed
import ./crumbs
import ./fish { Figure }
import ./hunter
import ./lilies { Lily, lilies_in }
import ./marks
import ./ripples
import ./views { View }
import ./water { Water, shadow_offset }

// The wakes outlive a pond, and nothing tells the scene of a new one. So it clears them for any
// pond that's younger than this. A pond is up to four steps old, or 0.067 seconds, when it's first
// drawn.
const new_pond_seconds = 0.1

// What one frame shows. `seconds` is how much of the pond's time has passed since the last.
type Scene {
  pond: read Pond,
  seconds: F32,
  water: Water,
  figures: gpu.Buffer<Figure>,
  lilies: gpu.Buffer<Lily>,
}

pub fn draw(pond: Pond, canvas: HTMLCanvasElement, seconds: F32, view: View) {
  var frame = Frame.new(canvas)
  water = Water(pond, frame.height, gloom_in(view, pond))
  scene = Scene {
    pond,
    seconds,
    water,
    figures: gpu.Buffer.of(fish.figures_of(pond.fishes, view)),
    lilies: gpu.Buffer.of(lilies_in(water)),
  }

  scene.keep_wakes_ready(edit frame, view.other())
  wakes = scene.render_wakes(edit frame, view, scene.figures)
  underwater = scene.render_underwater(edit frame, wakes)
  slopes = ripples.render_slopes(edit frame, water, pond.splashes)

  frame.render_to_screen(black, (edit pass) => {
    pass.camera = water.camera()
    pass.fill(pixel => ripples.look_through(pixel, water, slopes, underwater))
    crumbs.draw(edit pass, pond.crumbs)
    scene.draw_lilies(edit pass, water.pixel_size * 0.7)
    marks.draw(edit pass, pond, water.pixel_size * 0.7)

    // The mark is drawn again, over the crowd and the shade that it's in.
    if pond.hunt.target() is some(mark) {
      figure = fish.figure_of(pond.fishes, mark, view)
      draw_fish(edit pass, gpu.Buffer.of([figure]), water.pixel_size * 0.55)
    }
  })
}

fn gloom_in(view: View, pond: Pond) -> F32 {
  match view {
    :plain => smoothstep(0, 0.7, pond.fishes.mean_fear())
    :pike_eyes => 1.2
  }
}

fn Scene.render_underwater(self, edit frame: Frame, wakes: Texture) -> Texture {
  shadows = @render_shadows(edit frame)
  frame.render_to_texture(frame.width, frame.height, transparent, (edit pass) => {
    pass.camera = @water.camera()
    draw_lit_bed(edit pass, @water, shadows, wakes)
    @draw_animals(edit pass, @water.pixel_size * 0.55)
    ripples.draw_scales(edit pass, @pond.splashes)
  })
}

fn Scene.draw_animals(self, edit pass: RenderPass, blur: F32) {
  draw_fish(edit pass, @figures, blur)
  hunter.draw(edit pass, @pond.hunt.pike, blur)
}

fn draw_fish(edit pass: RenderPass, figures: gpu.Buffer<Figure>, blur: F32) {
  pass.draw_quads(
    figures,
    :alpha,
    figure => figure.quad(),
    (pixel, figure) => figure.color_at(pixel.uv, blur),
  )
}

fn Scene.draw_lilies(self, edit pass: RenderPass, blur: F32) {
  light = @water.daylight().opaque()
  pass.draw_quads(
    @lilies,
    :alpha,
    lily => lily.quad(),
    (pixel, lily) => lily.color_at(pixel.position_2d(), blur) * light,
  )
}

fn draw_lit_bed(edit pass: RenderPass, water: Water, shadows: Texture, wakes: Texture) {
  bed.draw(edit pass, water)
  pass.fill_with_alpha(:multiply, pixel => {
    shadow = pixel.sample(shadows, pixel.uv - shadow_offset / water.size).a
    water.light_at(pixel.position_2d(), shadow).opaque()
  })

  pass.fill_with_alpha(:add, pixel => (water.haze() + pixel.sample(wakes, pixel.uv).rgb()).opaque())
}

// Only this picture's alpha is used. It's small, which softens the shadows.
fn Scene.render_shadows(self, edit frame: Frame) -> Texture {
  (width, height) = @water.extent_at(2.5)
  frame.render_to_texture(width, height, transparent, (edit pass) => {
    pass.camera = @water.camera()
    @draw_animals(edit pass, 0.35)
    @draw_lilies(edit pass, 0.5)
  })
}

// A frightened fish leaves a fading streak of its color. Where a shoal is all one coat, the streaks
// run together into a ribbon. Each view has its own layer of them.
fn Scene.render_wakes(self, edit frame: Frame, view: View, figures: gpu.Buffer<Figure>) -> Texture {
  (width, height) = @water.extent_at(6)
  kept: F32 = if @pond.time < new_pond_seconds { 0 } else { (@seconds * -1.1).exp() }

  // The eye sees faint light too well for a steady fade alone, so a little is also taken off.
  (lost, opacity) = (@seconds * 0.012, min(@seconds * 16, 1))
  frame.render_to_persistent_texture(Int(view), width, height, (edit pass, before) => {
    pass.camera = @water.camera()
    pass.fill(pixel => (pixel.sample(before, pixel.uv).rgb() * kept - lost).max(black))
    pass.draw_quads(
      figures,
      :alpha,
      figure => figure.wake_quad(),
      (pixel, figure) => figure.wake_at(pixel.uv, opacity),
    )
  })
}

// Wakes take seconds to build up, so they're also laid for the view that isn't showing.
fn Scene.keep_wakes_ready(self, edit frame: Frame, view: View) {
  _ = @render_wakes(edit frame, view, gpu.Buffer.of(fish.figures_of(@pond.fishes, view)))
}
