// The streaks of shadow that leaves cast down through the beam's haze.
import graphics { Frame, Texture }
import shading { Camera2d, exp, gray, transparent }
import ../plant/plant { Plant }
import ./leaves
import ./light { Light }

const resolution = 320
const samples = 24

// How far a shadow reaches, in the world's units.
const length: F32 = 30

// A picture of how much of the beam gets to each place, from 0 to 1.
pub fn of(edit frame: Frame, plant: Plant, camera: Camera2d, light: Light) -> Texture {
  foliage = frame.render_to_texture(resolution, resolution, transparent, (edit pass) => {
    pass.camera = camera
    leaves.draw(edit pass, plant, Map(), light)
  })

  sunward = -light.beam.heading * length / camera.size
  frame.render_to_texture(resolution, resolution, transparent, (edit pass) => {
    pass.camera = camera
    pass.fill(pixel => {
      if light.beam.across(pixel.position_2d()).abs() > 1.3 { return gray(1) }
      var cover: F32 = 0
      for k in 0..samples {
        progress = F32(k) / samples
        cover += foliage.sample(pixel.uv + sunward * progress).a * (1 - progress)
      }

      gray(0.3 + 0.7 * exp(cover * -0.22))
    })
  })
}
