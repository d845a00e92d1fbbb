// The line under the picture, which says what the pointer is on and what it's doing.
import ./gauges/gauges { Gauges }
import ./hand { Hand }
import ./plant/orchard { Fruit }
import ./plant/plan { Tint }
import ./plant/plant { Plant }
import ./plant/vine { Vine, most_grafts }
import ./pointing { Target }
import ./rules/moves
import ./rules/network { NodeId, VeinId }
import ./world { CutRefusal, Tool, World }

const invitation = "Drag the sunbeam. Click a stem to pinch it, or drag from stem to stem to graft. Point at a leaf to follow its sugar."

pub fn about_world(world: World) -> Text {
  if world.refused is some(refusal) {
    return match refusal.attempt {
      :tool(tool, target) => about_tool(world, tool, target, is_aiming: false)
      :graft(from, to) => about_graft(world.plant.vine, from, to)
    }
  }

  if world.tool is some(tool) and world.hand.grip is :open | :pressing(_) {
    return about_tool(world, tool, world.hand.target, is_aiming: true)
  }

  if world.is_sun_waiting()
      and world.hand.target == :air
      and world.hand.grip is :open | :on_beam(_) {
    return "The vine is paused. The sun will move once time runs."
  }

  caption(world.hand, world.plant)
}

fn caption(hand: Hand, plant: Plant) -> Text {
  proved require hand.is_on(plant.vine)

  match (hand.grip, hand.target) {
    (:on_beam(_), _) => "Watch the stems change color as the sap turns around."
    (:grafting(from, to, _), _) => about_graft(plant.vine, from, to)
    (_, :stem(id)) => about_stem(plant.vine, id)
    (_, :organ(id)) => about_organ(plant, id)
    (_, :air) => invitation
  }
}

fn about_tool(world: World, tool: Tool, target: Target, is_aiming: Bool) -> Text {
  proved require target.is_on(world.plant.vine)

  :stem(id) = target else return off_stem(tool, is_aiming)
  match tool {
    :gauge => about_gauge(world.gauges, id)
    :knife => about_cut(world.cut_refusal(id))
  }
}

table off_stem(tool: Tool, is_aiming: Bool) -> Str {
  :gauge | true  => "Click a stem or a graft to set a gauge on it. Escape cancels."
  :gauge | false => "A gauge only goes on a stem or a graft. Move the ring to one."
  :knife | true  => "Click a graft to cut it off. Escape cancels."
  :knife | false => "Only a graft can be cut. Move the ring to one."
}

fn about_cut(refusal: CutRefusal?) -> Text {
  match refusal {
    some(:own_stem) => "This is one of the vine's own stems. Only a graft can be cut."
    some(:has_gauge(letter)) =>
      "This graft has gauge {letter.label}. Remove that first, and then you can cut it."
    some(:traps_grains) =>
      "Grains are caught in this graft's pinch. Let it go first, and then you can cut it."
    none => "Click to cut this graft off."
  }
}

fn about_gauge(gauges: Gauges, id: VeinId) -> Text {
  match gauges.offer(id) {
    :free(letter) => "Click to set gauge {letter.label} here."
    :already_has(letter) => "This stem already has gauge {letter.label}, and takes only one."
    :too_many => "The vine can't take more than three gauges. Remove one to set another."
  }
}

fn about_graft(vine: Vine, from: NodeId, to: NodeId?) -> Text {
  joint = to else return "Carry the graft to another stem."
  match vine.graft_refusal(from, joint) {
    some(:already_joined) => "These two are already joined."
    some(:too_many) =>
      "The vine can't take more than {most_grafts} grafts. Cut one to make room for another."
    none => "Let go to graft them together."
  }
}

fn about_stem(vine: Vine, id: VeinId) -> Text {
  require id < vine.stems.size

  if vine.network.veins[id].is_pinched {
    return "Nothing gets through this pinch. Click to let it go."
  }

  current = vine.network.current(id)
  motion = if current == 0 {
    "is still"
  } else if vine.stems[id].is_graft {
    "is crossing a graft"
  } else if current < 0 {
    "runs toward the base"
  } else {
    "runs toward the tips"
  }

  "The sap here {motion}. Click to pinch it, or drag to graft."
}

fn about_organ(plant: Plant, id: NodeId) -> Text {
  require id < plant.vine.sites.size

  if plant.orchard.hanging.get(id) is some(fruit) { return about_fruit(fruit) }
  match plant.vine.organ(id) {
    :leaf => about_leaf(plant, id)
    :tuber => about_tuber(plant, id)
    else => "A root never sees the sun, so it's always a dependent."
  }
}

fn about_leaf(plant: Plant, id: NodeId) -> Text {
  require id < plant.vine.sites.size

  condition = plant.conditions[id]
  role = leaf_role(condition.is_lit(), plant.is_full(id), condition.vigor < 0.3)
  grains = plant.sap.grains.count(grain => grain.leaf == id and not grain.is_stored())
  "This {plant.vine.sites[id].tint.name} leaf {role}. It has {grains.with_noun("grain", "grains")} on the move."
}

table leaf_role(is_lit: Bool, is_full: Bool, is_wilting: Bool) -> Str {
  true  | true | _    => "is too full of sugar to make more"
  true  | _    | _    => "is a feeder, making sugar in the sun"
  false | _    | true => "is a dependent, and is going hungry"
  false | _    | _    => "is a dependent, using sugar in the shade"
}

// A busy tuber holds its vein right at one mark or the other, and crosses it many times a second.
// So this goes by the nearer mark, which keeps the words still.
fn about_tuber(plant: Plant, id: NodeId) -> Text {
  require id < plant.vine.sites.size

  store = plant.census.stored[id]
  (stalk, nodes) = (plant.vine.network.veins[plant.vine.stalk(id)], plant.vine.network.nodes[..])
  higher_end = max(nodes[stalk.from].pressure, nodes[stalk.to].pressure)
  is_low = higher_end < (moves.low_mark + moves.high_mark) / 2
  role = tuber_role(stalk.is_pinched, is_low, store == 0, store == moves.tuber_capacity)
  "This tuber holds {store} of {moves.tuber_capacity} grains. {role}"
}

table tuber_role(is_pinched: Bool, is_low: Bool, is_empty: Bool, is_full: Bool) -> Str {
  true | _     | _    | _    => "Its stalk is pinched, so no sugar gets in or out."
  _    | true  | true | _    => "Its vein runs low, but it has nothing to give."
  _    | true  | _    | _    => "It's releasing them whenever its vein runs low."
  _    | false | _    | true => "It releases none until its own vein runs low."
  _    | false | _    | _    => "Its vein is well supplied, so it's banking any surplus."
}

fn about_fruit(fruit: Fruit) -> Text {
  if fruit.grains() == 0 {
    return "This fruit has just set, and no leaf has fed it yet."
  }

  tints =
    Tint.all.filter(tint => fruit.grains_of(tint) > 0).sorted_by(tint => -fruit.grains_of(tint))
  diet = tints.map(tint => "{fruit.grains_of(tint)} {tint.name}").join(", ")
  leaves = fruit.feeders.size.with_noun("leaf", "leaves")
  "This fruit is {fruit.grains() * 100 / orchard.ripe_grains}% ripe, on grains from {leaves}: {diet}."
}
