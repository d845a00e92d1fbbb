// The living vine. Lit leaves make sugar, the sap carries it, and the other organs use it. This
// only decides when those happen. The modules in rules/ see that they happen lawfully.
import shading { saturate, sign, smoothstep, vec2 }
import ../rules/books
import ../rules/dice { Dice, luck_range }
import ../rules/network { NodeId, Organ, VeinId, full_leaf }
import ../rules/sap { Census, Grain, Sap }
import ../sun { Beam }
import ./growth
import ./orchard { Meal, Orchard }
import ./tick_laws
import ./vine { Site, Vine }

pub const ticks_per_second = 60
pub const tick_seconds: F32 = 1.0 / 60.0

// How many grains a leaf makes each second, in full sun.
const best_yield: F32 = 15

// A leaf that has more light than this makes sugar, and one that has less uses it.
const break_even_light: F32 = 0.15

// The most grains that an organ can use each second.
table appetite(organ: Organ) -> F32 {
  :leaf            => 1.6
  :root            => 3
  :fruit           => 9
  :joint or :tuber => 0
}

// A dependent that gets nothing wilts in this long, and each grain restores this much of its vigor.
const wilting_seconds: F32 = 30
const vigor_per_grain: F32 = 0.25

// Both run from 0 to 1.
pub data Condition { light: F32 = 0, vigor: F32 = 1 }

pub fn Condition.is_lit(self) -> Bool { @light > break_even_light }

// A leaf can lose some vigor before it shows.
pub fn Condition.firmness(self) -> F32 { smoothstep(0, 0.6, @vigor) }

pub type Plant {
  pub readonly vine: Vine,
  pub readonly sap: Sap,
  pub readonly census: Census,
  pub readonly conditions: List<Condition>,
  pub readonly orchard: Orchard,
  dice: Dice,
}
  // Each grain came from a leaf of this vine, and is at a place that exists.
  claim @sap.is_in(@vine.network)
  claim @conditions.size == @census.resting.size == @census.stored.size == @vine.sites.size
  claim @vine.sites.size > 1
  claim every condition in @conditions { 0 <= condition.vigor <= 1 }
  // A fruit hangs at each fruit's node, and the orchard has been told of each grain that was used:
  // where, from which leaf, and with that leaf's own tint.
  claim every id: NodeId { @orchard.hanging.has(id) == @vine.network.has(id, :fruit) }
  claim @orchard.meals.size == @sap.eaten.size
  claim every k, meal in @orchard.meals { is_meal_of(@sap.eaten[k], meal, @vine.sites) }

spec fn is_meal_of(grain: Grain, meal: Meal, sites: [Site]) -> Bool {
  grain.place == :resting(meal.node)
    and grain.leaf == meal.leaf
    and grain.leaf < sites.size
    and sites[grain.leaf].tint == meal.tint
}

pub fn Plant.new(seed: u16) -> Plant {
  claim result.census.counts(result.sap.grains)

  vine = growth.grow()
  conditions = List.filled(vine.sites.size, Condition {})
  Plant {
    sap: Sap(),
    census: Sap().census(vine.sites.size),
    orchard: Orchard(vine),
    vine,
    conditions,
    dice: Dice(seed),
  }
}

pub fn Plant.toggle_pinch(edit self, vein: VeinId) {
  require vein < @vine.stems.size

  @vine.toggle_pinch(vein)
}

pub fn Plant.graft(edit self, from: NodeId, to: NodeId) -> Bool {
  require @vine.network.has(from, :joint) and @vine.network.has(to, :joint)

  @vine.graft(from, to)
}

// Takes a graft off, and leaves the vine the sugar that was in it.
pub fn Plant.cut(edit self, graft: VeinId) {
  require graft < @vine.stems.size and @vine.stems[graft].is_graft
  proved require not @sap.is_trapped_in(@vine.network, graft)
  claim @is_cut(old self, graft) and @census.counts(@sap.grains)
  claim books.is_kept_by_cut(old @sap, @sap, old @vine.network.veins, @vine.network.veins, graft)

  @sap.vacate(@vine.network, graft)
  @vine.cut(graft)
  @census = @sap.census(@vine.sites.size)
  proof books.cuts_keep_the_books(old @sap, @sap, old @vine.network, @vine.network, graft)
}

// Whether nothing differs but that one stem has gone, and its grains have run out of it.
pub spec fn Plant.is_cut(self, earlier: Plant, id: VeinId) -> Bool {
  @vine.is_cut(earlier.vine, id)
    and @sap.survives_cut(earlier.sap, earlier.vine.network, id)
    and identical(@conditions, earlier.conditions)
    and identical(@orchard, earlier.orchard)
    and identical(@dice, earlier.dice)
}

// Whether the grains, the ledger, the fruit and the state of each organ are all the same.
pub spec fn Plant.has_sugar_of(self, other: Plant) -> Bool {
  identical(@sap, other.sap)
    and identical(@census, other.census)
    and identical(@conditions, other.conditions)
    and identical(@orchard, other.orchard)
}

// Where a node is now, since a fruit swells and a leaf droops as it starves.
pub fn Plant.site(self, node: NodeId) -> Site {
  require node < @vine.sites.size

  site = @vine.sites[node]
  if @vine.organ(node) != :leaf { return @orchard.hanging.get(node)?.grown_site() else site }
  sag = vec2(sign(site.heading.x) * 0.4, 1) * (1 - @conditions[node].firmness())
  Site { ..site, heading: (site.heading + sag).normalize_or_zero() }
}

pub fn Plant.tick(edit self, beam: Beam) {
  claim tick_laws.is_lawful(old self, self, beam)
  claim @census.counts(@sap.grains)

  @make_sugar(beam)
  @wilt()
  @use_sugar()
  @orchard.age(tick_seconds)
  @vine.settle(@census.resting)
  @sap.flow(@vine.network, edit @dice)
  @census = @sap.census(@vine.sites.size)
}

// A leaf that can't get rid of its sugar stops making more, as a real one does.
fn Plant.make_sugar(edit self, beam: Beam) {
  claim @sap.grains.starts_with(old @sap.grains) and @sap.eaten == old @sap.eaten
  claim every grain in @sap.grains[old @sap.grains.size..] {
    grain.serial >= old @sap.made
      and grain.place == :resting(grain.leaf)
      and tick_laws.can_make(old self, grain.leaf, beam)
  }

  claim tick_laws.keeps_the_stores(old self, self)
  claim books.is_unchanged(old @sap, @sap, @vine.network.veins)
  claim tick_laws.knows_its_light(self, beam)
  claim every id, condition in old @conditions { @conditions[id].vigor >= condition.vigor }

  leaves = @vine.all(:leaf)
  for done, leaf in leaves {
    invariant every id, condition in old @conditions { @conditions[id].vigor >= condition.vigor }
    invariant every id in leaves[..done] {
      @conditions[id].is_lit() == tick_laws.is_in_beam(@vine, id, beam)
    }

    light = beam.light_at(@vine.sites[leaf].center())
    @conditions[leaf].light = light
    can_make = @conditions[leaf].is_lit() and not @is_full(leaf)
    if can_make and happens(best_yield * light, edit @dice) {
      @sap.make(leaf)
      @revive(leaf)
    }
  }
}

pub fn Plant.is_full(self, leaf: NodeId) -> Bool {
  require leaf < @vine.sites.size

  @census.resting[leaf] >= full_leaf
}

// An organ's appetite is shared among the grains that are resting in it.
fn Plant.use_sugar(edit self) {
  claim @sap.made == old @sap.made and every grain in @sap.grains { (old @sap.grains).has(grain) }
  claim tick_laws.loses_no_grain(old self, self)
  claim tick_laws.keeps_the_stores(old self, self)
  claim books.is_unchanged(old @sap, @sap, @vine.network.veins)
  claim @sap.comes_after(old @sap)
  claim every grain in @sap.eaten[old @sap.eaten.size..] {
    (old @sap.grains).has(grain) and grain.place is :resting(node) and old @hunger(node) != 0
  }

  claim every id, condition in old @conditions { @conditions[id].is_lit() == condition.is_lit() }
  claim every id, condition in old @conditions { @conditions[id].vigor >= condition.vigor }

  var index = 0
  while index < @sap.grains.size {
    decreases @sap.grains.size - index
    invariant every id, condition in old @conditions { @conditions[id].vigor >= condition.vigor }

    // The prover finds this by itself, but takes three times as long.
    invariant books.is_unchanged(old @sap, @sap, @vine.network.veins)

    // The record of what's used only grows, and each grain is either still here or on it.
    invariant @sap.comes_after(old @sap)
    invariant every grain in old @sap.grains {
      @sap.grains.has(grain)
        or any k in old @sap.eaten.size..@sap.eaten.size { @sap.eaten[k] == grain }
    }

    if @sap.grains[index].place is :resting(node)
        and happens(@hunger(node) / F32(max(@census.resting[node], 1)), edit @dice) {
      prove @hunger(node) != 0
      leaf = @sap.grains[index].leaf
      @sap.use(index)
      @orchard.feed(node, leaf, @vine.sites[leaf].tint)
      @revive(node)
    } else {
      index += 1
    }
  }
}

fn Plant.hunger(self, node: NodeId) -> F32 {
  proved require node < @vine.sites.size

  if @conditions[node].is_lit() { 0 } else { appetite(@vine.organ(node)) }
}

fn Plant.wilt(edit self) {
  for edit condition in @conditions {
    if condition.is_lit() { continue }
    condition.vigor = saturate(condition.vigor - tick_seconds / wilting_seconds)
  }
}

fn Plant.revive(edit self, node: NodeId) {
  proved require node < @vine.sites.size
  claim @conditions[node].vigor >= old @conditions[node].vigor

  @conditions[node].vigor = saturate(@conditions[node].vigor + vigor_per_grain)
}

// Whether something that happens this many times a second does so in this tick.
fn happens(per_second: F32, edit dice: Dice) -> Bool {
  claim if per_second == 0 { not result }

  F32(dice.roll()) < per_second * tick_seconds * luck_range
}
