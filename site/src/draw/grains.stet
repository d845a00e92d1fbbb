// The grains of sugar. Each one that the ledger calls moving is drawn, just where the rules have
// it.
import gpu
import graphics { RenderPass }
import math { tau }
import shading { Quad, Rgb, Rgba, Vec2, direction, random, rgb, saturate, smoothstep }
import ../plant/plant { Plant }
import ../plant/vine { Site, Vine }
import ../rules/laws
import ../rules/network { NodeId, VeinId }
import ../rules/sap { Grain }
import ./breeze
import ./light { Light, gold }
import ./organs
import ./stems

const radius: F32 = 0.165

// The tail trails behind the grain, and is longer the faster it goes.
data Spark { at: Vec2, tail: Vec2 = Vec2.zero() }

pub fn draw(edit pass: RenderPass, plant: Plant, light: Light) {
  sparks = gpu.Buffer.of(plant.sap.grains.filter_map(grain => spark_for(grain, plant)))
  pass.draw_quads(
    sparks,
    :alpha,
    spark => Quad.square(
      breeze.sway(spark.at, light.time) + spark.tail / 2,
      spark.tail.length() / 2 + radius + light.pixel,
    ),
    (pixel, spark) => spark.color_at(
      pixel.position_2d() - breeze.sway(spark.at, light.time),
      light,
    ),
  )
}

// Draws one leaf's grains again, as large beads in its tint.
pub fn draw_traced(edit pass: RenderPass, plant: Plant, leaf: NodeId, light: Light) {
  require leaf < plant.vine.sites.size

  traced = plant.sap.grains.filter(grain => grain.leaf == leaf)
  tint = organs.tint_colors[Int(plant.vine.sites[leaf].tint)]
  pass.draw_quads(
    gpu.Buffer.of(traced.filter_map(grain => spark_for(grain, plant))),
    :alpha,
    spark => Quad.square(breeze.sway(spark.at, light.time), 0.8),
    (pixel, _) => {
      distance = (pixel.uv * 2 - 1).length()
      bead = tint * (2.5 * smoothstep(0.62, 0.5, distance)) + smoothstep(0.3, 0, distance)
      bead.with_alpha(smoothstep(1, 0.6, distance))
    },
  )
}

fn spark_for(grain: Grain, plant: Plant) -> Spark? {
  proved require laws.exists(plant.vine.network, grain.place) and grain.serial >= 0

  vine = plant.vine
  match grain.place {
    :flowing(id, along) => in_vein(grain, vine, id, F32(along) / F32(vine.network.veins[id].length))
    :resting(id) if vine.organ(id) == :joint => {
      stalk = vine.stalk(id)
      in_vein(grain, vine, stalk, if vine.network.veins[stalk].from == id { 0 } else { 1 })
    }
    :resting(id) => in_organ(grain, plant.site(id))
    :stored(_) => none
  }
}

// Each grain keeps to its own lane.
fn in_vein(grain: Grain, vine: Vine, id: VeinId, t: F32) -> Spark {
  require id < vine.stems.size

  stem = vine.stems[id]
  width = stem.radius(t) * stems.waist(t, vine.network.veins[id].is_pinched)
  lane = (random(grain.serial) * 2 - 1) * max(width * 0.8 - radius, 0)
  Spark { at: stem.beside(t, lane), tail: stem.curve.heading(t) * (vine.flow(id) * -1.3) }
}

// Loose grains gather near the stalk.
fn in_organ(grain: Grain, site: Site) -> Spark {
  require grain.serial >= 0

  scatter = direction(random(grain.serial) * tau) * random(-grain.serial).sqrt()
  Spark { at: site.at + (site.heading * 0.24 + scatter * 0.19) * site.size }
}

fn Spark.color_at(self, offset: Vec2, light: Light) -> Rgba {
  behind = saturate(offset.dot(@tail) / max(@tail.length_squared(), 0.0001))
  distance = (offset - @tail * behind).length()
  core = rgb(0.8, 0.6, 0.25) * smoothstep(radius, 0, offset.length())
  (gold * 1.7 + core).with_alpha(
    light.coverage(distance - radius * (1 - behind * 0.7)) * (1 - behind)
  )
}
