// Puts the picture together, from the bed of the pond up to its surface.
import browser
import gpu
import graphics { Frame }
import shading { Camera2d, rgb }
import ../pond/pond { Pond }
import ./fish
import ./hunter

pub fn draw(pond: Pond, canvas: HTMLCanvasElement) {
  frame = Frame.new(canvas)
  camera = Camera2d { top_left: pond.shore.size * -0.5, size: pond.shore.size }
  pixel_size = camera.size.y / F32(frame.height)
  figures = gpu.Buffer.of(fish.figures_of(pond.fishes))

  frame.render_to_screen(rgb(0.005, 0.05, 0.06), (edit pass) => {
    pass.camera = camera
    pass.draw_quads(
      figures,
      :alpha,
      figure => figure.quad(),
      (pixel, figure) => figure.color_at(pixel.uv, pixel_size),
    )
    hunter.draw(edit pass, pond.hunt.pike, pixel_size, color => color)
  })
}
