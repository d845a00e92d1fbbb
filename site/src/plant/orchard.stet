// The fruit. Each remembers which leaves fed it, swells until it's ripe, and then drops to the
// floor and makes way for another.
import shading { direction, random, saturate, smoothstep, vec2 }
import ../rules/network { NodeId }
import ../sinkhole
import ./plan { Tint }
import ./vine { Site, Vine }

// A fruit drops once it has used this many grains.
pub const ripe_grains = 320

const gravity: F32 = 60
const rotting_seconds: F32 = 70

// How many of a fruit's grains came from leaves of each tint, in the order of Tint.all.
pub type Diet = [u16; 7]

// `site` is where the fruit hangs, at the size that it will have when it's ripe.
pub data Fruit { site: Site, diet: Diet = [0; 7], feeders: Set<NodeId> = Set() }

pub fn Fruit.grains(self) -> Int { @diet.sum(count => Int(count)) }

pub fn Fruit.grains_of(self, tint: Tint) -> Int { @diet[Int(tint)] }

pub fn Fruit.ripeness(self) -> F32 { F32(@grains()) / ripe_grains }

pub fn Fruit.grown_site(self) -> Site {
  Site { ..@site, size: @site.size * (0.3 + 0.7 * @ripeness().sqrt()) }
}

// A fruit that has dropped. `roll` is its speed to the right.
pub data Windfall { site: Site, diet: Diet, roll: F32, fall_speed: F32 = 0, age: F32 = 0 }

pub fn Windfall.freshness(self) -> F32 { smoothstep(rotting_seconds, rotting_seconds - 12, @age) }

// One grain that a node used, from a leaf of this tint.
pub data Meal { node: NodeId, leaf: NodeId, tint: Tint }

// `meals` is for proofs alone. It has every meal that the orchard was told of, in order.
pub type Orchard {
  pub readonly hanging: Map<NodeId, Fruit>,
  pub readonly fallen: List<Windfall> = [],
  pub readonly meals: ProofOnly<List<Meal>> = proof_only([]),
}
  // A fruit has the tints and the feeders of just the grains that it has used since it set.
  claim every node, fruit in @hanging { tallies(fruit.diet, since_it_set(@meals, node)) }
  claim every node, fruit in @hanging {
    every leaf: NodeId {
      fruit.feeders.has(leaf) == since_it_set(@meals, node).any(meal => meal.leaf == leaf)
    }
  }

// A node's meals, after each whole 320 have gone to a fruit that has dropped.
spec fn since_it_set(meals: [Meal], node: NodeId) -> [Meal] {
  own = meals.filter(meal => meal.node == node)
  own[own.size - own.size % 320..]
}

spec fn tallies(diet: Diet, meals: [Meal]) -> Bool {
  diet.sum(count => Int(count)) == meals.size
    and every tint: Tint { diet[Int(tint)] == meals.count(meal => meal.tint == tint) }
}

pub fn Orchard.new(vine: Vine) -> Orchard {
  claim every id: NodeId { result.hanging.has(id) == vine.network.has(id, :fruit) }

  Orchard { hanging: Map.of(vine.all(:fruit), id => (id, Fruit { site: vine.sites[id] })) }
}

// Notes that a node has used a grain from this leaf. That only matters if the node is a fruit.
pub fn Orchard.feed(edit self, node: NodeId, leaf: NodeId, tint: Tint) {
  spec meal = Meal { node, leaf, tint }
  spec fed = since_it_set(old @meals, node) + [meal]
  claim @meals == old @meals + [meal]
  claim every id: NodeId { @hanging.has(id) == (old @hanging).has(id) }

  // A fruit drops at its 320th grain, with the tints of them all.
  claim if @hanging.has(node) and fed.size == 320 {
    @fallen.size == old @fallen.size + 1 and tallies(@fallen[@fallen.size - 1].diet, fed)
  } else {
    @fallen.size == old @fallen.size
  }

  claim every k, windfall in old @fallen { identical(@fallen[k], windfall) }

  prove every id: NodeId { adds_to_one_fruit(@meals, meal, id) } by {
    one_more_meal(@meals, meal, id)
  }

  @meals = proof_only(@meals + [meal])
  if edit @hanging.get(node) is some(fruit) {
    fruit.diet[Int(tint)] += 1
    fruit.feeders.add(leaf)
    if fruit.grains() < ripe_grains { return }
    @fallen.push(Windfall {
      site: fruit.site,
      diet: fruit.diet,
      roll: random(leaf + node) * 16 - 8,
    })

    fruit = Fruit { site: fruit.site }
  }
}

spec fn adds_to_one_fruit(meals: [Meal], meal: Meal, node: NodeId) -> Bool {
  (before, after) = (since_it_set(meals, node), since_it_set(meals + [meal], node))
  if meal.node != node { return after == before }
  if before.size == 319 { after.size == 0 } else { after == before + [meal] }
}

proof fn one_more_meal(meals: [Meal], meal: Meal, node: NodeId) {
  claim adds_to_one_fruit(meals, meal, node)
}

pub fn Orchard.age(edit self, seconds: F32) {
  // Falling and rotting make up no new tints.
  claim every windfall in @fallen {
    any earlier in old @fallen { windfall.diet == earlier.diet }
  }

  for edit windfall in @fallen { windfall.tumble(seconds) }
  @fallen.retain(windfall => windfall.age < rotting_seconds)
}

// A fruit falls straight down, bounces, and rolls to a stop a little way into the moss.
fn Windfall.tumble(edit self, seconds: F32) {
  @age += seconds
  @fall_speed += gravity * seconds
  radius = @site.size / 2
  var center = @site.center() + vec2(0, @fall_speed * seconds)
  resting_y = sinkhole.floor_y(center.x) - radius * 0.3
  if center.y > resting_y {
    center = vec2(center.x + @roll * seconds, resting_y)
    @site.heading = @site.heading.rotate(direction(@roll * seconds / radius))
    @fall_speed *= -0.3
    @roll *= saturate(1 - seconds * 1.5)
  }

  @site.at = center - @site.heading * radius
}
