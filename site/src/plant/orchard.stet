// The fruit. Each remembers which leaves fed it, swells until it's ripe, and then drops to the
// floor and makes way for another.
import shading { direction, random, saturate, smoothstep, vec2 }
import ../rules/network { NodeId }
import ../sinkhole
import ./plan { Tint }
import ./vine { Site, Vine }

// A fruit drops once it has used this many grains.
pub const ripe_grains = 320

const gravity: F32 = 60
const rotting_seconds: F32 = 70

// How many of a fruit's grains came from leaves of each tint, in the order of Tint.all.
pub type Diet = [u16; 7]

// `site` is where the fruit hangs, at the size that it will have when it's ripe.
pub data Fruit { site: Site, diet: Diet = [0; 7], feeders: Set<NodeId> = Set() }

pub fn Fruit.grains(self) -> Int { @diet.sum(count => Int(count)) }

pub fn Fruit.grains_of(self, tint: Tint) -> Int { @diet[Int(tint)] }

pub fn Fruit.ripeness(self) -> F32 { F32(@grains()) / ripe_grains }

pub fn Fruit.grown_site(self) -> Site {
  Site { ..@site, size: @site.size * (0.3 + 0.7 * @ripeness().sqrt()) }
}

// A fruit that has dropped. `roll` is its speed to the right.
pub data Windfall { site: Site, diet: Diet, roll: F32, fall_speed: F32 = 0, age: F32 = 0 }

pub fn Windfall.freshness(self) -> F32 { smoothstep(rotting_seconds, rotting_seconds - 12, @age) }

pub type Orchard {
  pub readonly hanging: Map<NodeId, Fruit>,
  pub readonly fallen: List<Windfall> = [],
}

pub fn Orchard.new(vine: Vine) -> Orchard {
  Orchard { hanging: Map.of(vine.all(:fruit), id => (id, Fruit { site: vine.sites[id] })) }
}

// Notes that a node has used a grain from this leaf. That only matters if the node is a fruit.
pub fn Orchard.feed(edit self, node: NodeId, leaf: NodeId, tint: Tint) {
  if edit @hanging.get(node) is some(fruit) {
    fruit.diet[Int(tint)] += 1
    fruit.feeders.add(leaf)
    if fruit.grains() < ripe_grains { return }
    @fallen.push(Windfall {
      site: fruit.site,
      diet: fruit.diet,
      roll: random(leaf + node) * 16 - 8,
    })

    fruit = Fruit { site: fruit.site }
  }
}

pub fn Orchard.age(edit self, seconds: F32) {
  for edit windfall in @fallen { windfall.tumble(seconds) }
  @fallen.retain(windfall => windfall.age < rotting_seconds)
}

// A fruit falls straight down, bounces, and rolls to a stop a little way into the moss.
fn Windfall.tumble(edit self, seconds: F32) {
  @age += seconds
  @fall_speed += gravity * seconds
  radius = @site.size / 2
  var center = @site.center() + vec2(0, @fall_speed * seconds)
  resting_y = sinkhole.floor_y(center.x) - radius * 0.3
  if center.y > resting_y {
    center = vec2(center.x + @roll * seconds, resting_y)
    @site.heading = @site.heading.rotate(direction(@roll * seconds / radius))
    @fall_speed *= -0.3
    @roll *= saturate(1 - seconds * 1.5)
  }

  @site.at = center - @site.heading * radius
}
