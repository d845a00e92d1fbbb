// Grows the whole vine from its plan, once, before the world begins.
import shading { Vec2, direction, mix, random, vec2 }
import ../rules/network { NodeId, Organ }
import ../sinkhole
import ./curve { Curve }
import ./plan { Cane, Tint }
import ./vine { Site, Stem, Vine, max_nodes }

const joint_spacing: F32 = 5.2
const longest_cane = 100  // In nodes.
const tip_radius: F32 = 0.55
const root_tip_radius: F32 = 0.28
const leaf_stalk_length: F32 = 3.8
const leaf_angles: [F32; _] = [-1.5, -1.25, -1, -0.75, 0.75, 1, 1.25, 1.5]
const down: Vec2 = vec2(0, 1)

pub fn grow() -> Vine {
  claim result.sites.size > 1
  claim never panics

  var vine = Vine(Site { at: plan.crown, heading: -down, size: 1.25 })
  var buds = List<(NodeId, Tint)>()
  for done, cane in plan.canes {
    invariant buds.size < vine.sites.size <= 1 + done * longest_cane
    invariant every bud in buds { vine.network.has(bud.0, :joint) }

    joints = add_cane(edit vine, cane)
    if cane.tint is some(tint) { buds.extend(joints[1..].map(joint => (joint, tint))) }
  }

  spec canes = vine.network
  for done, at in plan.fruit {
    invariant vine.network.keeps_nodes(canes) and vine.sites.size == canes.nodes.size + done

    hang(edit vine, :fruit, Site { at, heading: down, size: 8.4 }, 0.42)
  }

  for done, at in plan.tubers {
    invariant vine.network.keeps_nodes(canes)
    invariant vine.sites.size == canes.nodes.size + plan.fruit.size + done

    heading = vec2(if at.x < 0 { -0.85 } else { 0.85 }, 0.6).normalize_or_zero()
    hang(edit vine, :tuber, Site { at, heading, size: 13 }, 0.66)
  }

  // The leaves come last, so that they can fit into the gaps.
  for done, (joint, tint) in buds {
    invariant vine.network.keeps_nodes(canes) and vine.sites.size + buds.size - done <= max_nodes
    invariant vine.sites.size > 1

    add_leaf(edit vine, joint, tint)
  }

  vine
}

// Returns the cane's new nodes, from its base to its tip.
fn add_cane(edit vine: Vine, cane: Cane) -> List<NodeId> {
  require vine.sites.size + longest_cane <= max_nodes
  claim vine.sites.size == old vine.sites.size + result.size and 2 <= result.size <= longest_cane
  claim vine.network.keeps_nodes(old vine.network)
  claim cane.tint is none or every id in result { vine.network.has(id, :joint) }
  claim never panics

  count = (cane.curve.length() / joint_spacing).round().to_int_clamped(2, longest_cane)
  is_root = cane.tint is none
  var parent = vine.nearest_joint(cane.curve.start), nodes = List<NodeId>()
  var last = Site { at: vine.sites[parent].at, heading: cane.heading(0), size: cane.girth }
  for k in 1..=count {
    t = F32(k) / F32(count)
    radius = mix(cane.girth, if is_root { root_tip_radius } else { tip_radius }, t * t)
    site = Site { at: cane.at(t), heading: cane.heading(t), size: radius }
    curve = Curve.between(last.at, last.heading, site.at, site.heading)
    stem = Stem { curve, start_radius: last.size, end_radius: radius }
    parent = vine.sprout(parent, stem, if is_root and k == count { :root } else { :joint }, site)
    nodes.push(parent)
    last = site
  }

  nodes
}

fn hang(edit vine: Vine, organ: Organ, site: Site, radius: F32) {
  require vine.sites.size < max_nodes

  add_organ(edit vine, vine.nearest_joint(site.at - site.heading * 4), organ, site, radius)
}

fn add_organ(edit vine: Vine, joint: NodeId, organ: Organ, site: Site, radius: F32) {
  require vine.network.has(joint, :joint) and vine.sites.size < max_nodes
  claim vine.sites.size == old vine.sites.size + 1 and vine.network.keeps_nodes(old vine.network)

  base = vine.sites[joint].at
  leaving = ((site.at - base).normalize_or_zero() * 1.7 - site.heading).normalize_or_zero()
  curve = Curve.between(base, leaving, site.at, site.heading)
  _ = vine.sprout(
    joint,
    Stem { curve, start_radius: radius * 1.2, end_radius: radius },
    organ,
    site,
  )
}

// A leaf turns to wherever it has the most room, and isn't grown if there's too little.
fn add_leaf(edit vine: Vine, joint: NodeId, tint: Tint) {
  require vine.network.has(joint, :joint) and vine.sites.size < max_nodes

  base = vine.sites[joint]
  size = 6 + random(joint) * 1.6 + base.size * 1.4
  choices = leaf_angles.map(angle => {
    outward = base.heading.rotate(direction(angle))
    heading = (outward - down * 0.35).normalize_or_zero()
    Site { at: base.at + outward * leaf_stalk_length, heading, size, tint }
  })

  // A stalk that ended behind another stem couldn't be seen or pinched.
  best = choices
      .sorted_by(site => -room_at(vine, site.center()))
      .first_where(site => vine.stems.all(stem => stem.clearance(site.at) > 0))
    else return
  if room_at(vine, best.center()) > 1.8 { add_organ(edit vine, joint, :leaf, best, 0.32) }
}

// The distance to the nearest organ, stem or piece of floor.
fn room_at(vine: Vine, point: Vec2) -> F32 {
  var room = sinkhole.floor_y(point.x) - point.y
  for site in vine.sites {
    room = min(room, (site.center() - point).length() - site.size * 0.45)
  }

  for stem in vine.stems { room = min(room, (stem.curve.at(0.5) - point).length()) }
  room
}
