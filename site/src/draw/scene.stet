// Puts one frame together, from far to near.
import browser
import graphics { Fragment, Frame, Texture }
import shading { Rgb, black, exp, transparent }
import ../plant/plant { tick_seconds, ticks_per_second }
import ../sinkhole
import ../tracer
import ../world { World }
import ./cave { Cave }
import ./glow
import ./gourds
import ./grains
import ./leaves
import ./light { Light }
import ./marks
import ./shadows
import ./sky
import ./stems
import ./tubers

// The shaders' clock starts again each hour, before an F32 gets too coarse to animate by.
const ticks_per_hour = 3600 * ticks_per_second

// `kept` holds the painted cave from frame to frame.
pub fn draw(canvas: HTMLCanvasElement, world: World, edit kept: Cave?) {
  var frame = Frame.new(canvas)
  (width, height) = (frame.width, frame.height)
  camera = sinkhole.camera(F32(width) / F32(height))
  time = F32(world.ticks % ticks_per_hour) * tick_seconds
  light = Light(world.sun, time, camera.size.y / F32(height))
  if kept?.far.width != width or kept?.far.height != height { kept = none }
  rock = kept else Cave(width, height, camera)
  kept = rock

  shade = shadows.of(edit frame, world.plant, camera, light)
  scene = frame.render_to_texture(width, height, transparent, (edit pass) => {
    pass.camera = camera
    pass.fill(pixel => backdrop(pixel, rock, shade, light))
    leaves.draw(edit pass, world.plant, tracer.leaves_for(world.hand.target, world.plant), light)
    gourds.draw_fallen(edit pass, world.plant.orchard, light)
    stems.draw(edit pass, world.plant.vine, world.hand.grip, light)
    gourds.draw_hanging(edit pass, world.plant.orchard, light)
    tubers.draw(edit pass, world.plant, light)
    grains.draw(edit pass, world.plant, light)
    if tracer.source_for(world.hand.target, world.plant) is some(leaf) {
      grains.draw_traced(edit pass, world.plant, leaf, light)
    }

    marks.draw(edit pass, world.plant.vine, world.hand, light)
  })

  halo = glow.of(edit frame, scene, camera.size)
  frame.render_to_screen(black, (edit pass) => {
    pass.fill(pixel => (scene.sample(pixel.uv) + halo.sample(pixel.uv) * 0.45).rgb().map(expose))
  })
}

fn backdrop(pixel: Fragment, rock: Cave, shade: Texture, light: Light) -> Rgb {
  at = pixel.position_2d()
  var color = rock.far.sample(pixel.uv).rgb() * light.ambient(at)
  if sky.share_at(at) > 0 { color = color.mix(sky.color_at(at, light), sky.share_at(at)) }
  color += sky.haze(at, shade.sample(pixel.uv).r, light)

  near = rock.near.sample(pixel.uv)
  color.mix(cave.lit_near(near.rgb(), at, light), near.a)
}

// Shadows deepen and bright colors ease toward white, as they do on film.
fn expose(amount: F32) -> F32 { (1 - exp(-max(amount, 0) * 1.7)).pow(1.22) }
