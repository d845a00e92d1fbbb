// Puts one frame together, from far to near.
import browser
import gpu
import graphics { Extent, Fragment, Frame, RenderPass, Texture }
import shading { Camera2d, Rgb, black, exp, transparent }
import ../plant/vine { Vine }
import ../sinkhole
import ../tracer
import ../world { World }
import ./cave { Cave }
import ./glow
import ./gourds
import ./grains
import ./leaves
import ./light { Light }
import ./marks
import ./shadows
import ./sky
import ./specks { Speck }
import ./stems
import ./threads { Stroke }
import ./tubers

// What stays on the GPU from frame to frame.
pub type Scene { strokes: gpu.Buffer<Stroke>, specks: gpu.Buffer<Speck>, rock: Cave? = none }

pub fn Scene.new(vine: Vine) -> Scene {
  Scene { strokes: gpu.Buffer.of(threads.grow(vine)), specks: gpu.Buffer.of(specks.scatter()) }
}

pub fn Scene.draw(edit self, canvas: HTMLCanvasElement, world: World) {
  var frame = Frame.new(canvas)
  (width, height) = (frame.width, frame.height)
  camera = sinkhole.camera(F32(width) / F32(height))
  light = Light(world.sun, world.appearance().time, camera.size.y / F32(height))
  rock = @rock_for(width, height, camera)

  shade = shadows.of(edit frame, world.plant, camera, light)
  picture = frame.render_to_texture(width, height, transparent, (edit pass) => {
    pass.camera = camera
    pass.fill(pixel => backdrop(pixel, rock, shade, light))
    specks.draw(edit pass, @specks, light)
    threads.draw(edit pass, @strokes, light)
    draw_vine(edit pass, world, light)
  })

  halo = glow.of(edit frame, picture, camera.size)
  frame.render_to_screen(black, (edit pass) => {
    pass.fill(pixel => (picture.sample(pixel.uv) + halo.sample(pixel.uv) * 0.45).rgb().map(expose))
  })
}

// The cave is only painted again when the canvas changes size.
fn Scene.rock_for(edit self, width: Extent, height: Extent, camera: Camera2d) -> Cave {
  if @rock is some(kept) and kept.far.width == width and kept.far.height == height { return kept }
  painted = Cave(width, height, camera)
  @rock = painted
  painted
}

// pointing.stet finds what's under the pointer in the same order.
fn draw_vine(edit pass: RenderPass, world: World, light: Light) {
  target = world.hand.target
  leaves.draw(edit pass, world.plant, tracer.leaves_for(target, world.plant), light)
  gourds.draw_fallen(edit pass, world.plant.orchard, light)
  stems.draw(edit pass, world.plant.vine, world.hand.grip, light)
  gourds.draw_hanging(edit pass, world.plant.orchard, light)
  tubers.draw(edit pass, world.plant, light)
  grains.draw(edit pass, world.plant, light)
  if tracer.source_for(target, world.plant) is some(leaf) {
    grains.draw_traced(edit pass, world.plant, leaf, light)
  }

  marks.draw(edit pass, world.plant.vine, world.appearance().chosen, light)
}

fn backdrop(pixel: Fragment, rock: Cave, shade: Texture, light: Light) -> Rgb {
  at = pixel.position_2d()
  var color = rock.far.sample(pixel.uv).rgb() * light.ambient(at)
  if sky.share_at(at) > 0 { color = color.mix(sky.color_at(at, light), sky.share_at(at)) }
  color += sky.haze(at, shade.sample(pixel.uv).r, light)

  near = rock.near.sample(pixel.uv)
  color.mix(cave.lit_near(near.rgb(), at, light), near.a)
}

// Shadows deepen and bright colors ease toward white, as they do on film.
fn expose(amount: F32) -> F32 { (1 - exp(-max(amount, 0) * 1.7)).pow(1.22) }
