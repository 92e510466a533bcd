// Draws the food on the surface.
import gpu
import graphics { RenderPass }
import shading { Quad, Vec2, noise, rgb, smoothstep, sqrt }
import ../pond/feeding { Crumb }

data Flake { at: Vec2, radius: F32 }

pub fn draw(edit pass: RenderPass, afloat: [Crumb]) {
  flakes = afloat.map(crumb => Flake { at: crumb.at, radius: 0.75 * sqrt(crumb.remains()) })
  pass.draw_quads(
    gpu.Buffer.of(flakes),
    :alpha,
    flake => Quad.square(flake.at, flake.radius),
    (pixel, flake) => {
      outward = (pixel.uv - 0.5).length() * 2 + noise(pixel.uv * 3 + flake.at) * 0.4
      rgb(0.95, 0.7, 0.32)
        .mix(rgb(0.5, 0.24, 0.06), outward * pixel.uv.y)
        .with_alpha(smoothstep(1, 0.8, outward))
    },
  )
}
