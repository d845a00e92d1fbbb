// Which part the pointer finds. painting.tests also checks that against the picture.
import shading { direction, vec2 }
import ./plant/orchard { Fruit }
import ./plant/plan { Tint }
import ./testing/places {
  OwnStem, first_graft, graft_end, graft_start, leaf_stalk, own_stems, pixel,
}
import ./testing/worlds { click, drag, graft_near, middle_of, pinches, point, run, target_at }
import ./world { World, force_graft, force_pinch, unstarted }

test "a click pinches any stem, even over a leaf" {
  var world = World()
  for id in 0..world.plant.vine.stems.size {
    for is_pinched in [true, false] {
      click(edit world, world.plant.vine.stems[id].curve.at(0.5))
      expect pinches(world) == if is_pinched { [id] } else { [] }
    }
  }
}

test "every organ can be pointed at" {
  var world = World()
  for id in 0..world.plant.vine.sites.size {
    if world.plant.vine.organ(id) == :joint { continue }
    site = world.plant.site(id)
    point(edit world, site.center() + site.heading * 0.5)
    expect world.hand.target == :organ(id)
  }
}

test "a fruit is pointed at, and not the leaf behind it" {
  var world = World()
  fruit = world.plant.vine.all(:fruit)[4]
  site = world.plant.site(fruit)
  expect target_at(world, site.at + site.heading * (site.size * 0.2)) == :organ(fruit)
}

test "a leaf can't be pointed at through a fruit that has fallen in front of it" {
  var world = World()
  run(edit world, 80)
  plant = world.plant
  hidden = plant.orchard.fallen
    .map(windfall => windfall.site.center())
    .filter(
      at => plant.vine.all(:leaf)
        .any(leaf => leaves.gap_to(at, plant, leaf, world.appearance().time) < 0)
    )
  expect not hidden.is_empty() and hidden.all(at => target_at(world, at) is not :organ(_))
}

test "a click pinches a graft, and not the cane behind it" {
  var world = World()
  force_graft(edit world, 29, 31)
  graft = world.plant.vine.stems.size - 1
  expect target_at(world, world.plant.vine.stems[graft].curve.at(0.85)) == :stem(graft)
}

test "a click on the jaw of a clip lets it go" {
  var world = World()
  force_pinch(edit world, 1)
  expect target_at(world, world.plant.vine.stems[1].beside(0.5, F32(each(-2.5, 2.5)))) == :stem(1)
}

test "the whole face of each fruit can be pointed at, as it swells" {
  var world = World()
  for _ in 0..5 {
    for fruit in world.plant.vine.all(:fruit) {
      site = world.plant.site(fruit)
      for k in 0..12 {
        expect target_at(world, site.center() + direction(F32(k)) * (site.size * 0.35))
          == :organ(fruit)
      }
    }

    run(edit world, 10)
  }
}

// The stem whose middle is nearest to a point, if that's within 6 pixels of a window of 1344
// by 848.
fn spot_at(world: World, at: Vec2) -> Size? {
  distances = world.plant.vine.stems.map(stem => (stem.curve.at(0.5) - at).length())
  distances.find(try distances.filter(distance => distance < 0.75).min())
}

test "only a fruit, a tuber or a stem's middle takes a click from a graft" (
  first: u8,
  further: u8,
) {
  var world = unstarted()
  (joints, graft) = (world.plant.vine.all(:joint), world.plant.vine.stems.size)
  force_graft(edit world, joints[first % joints.size], joints[(Int(first) + further) % joints.size])
  stem = world.plant.vine.stems.get(graft) else return
  for k in 1..10 {
    at = stem.curve.at(F32(k) / 10)
    target = target_at(world, at)
    is_covered = target is :organ(node) and world.plant.vine.organ(node) is :fruit | :tuber
    expect target == :stem(spot_at(world, at) else graft) or is_covered
  }
}

test "pointing near a leaf's edge finds that leaf, and not the one behind or beside it" {
  (edge, middle, tint) = each(
    (pixel(320, 538), pixel(315, 515), Tint.pink),
    (pixel(408, 604), pixel(390, 600), Tint.red),
  )

  var world = World()
  point(edit world, middle)
  :organ(leaf) = world.hand.target else panic("there's no leaf there")
  point(edit world, edge)
  expect world.hand.target == :organ(leaf) and world.plant.vine.sites[leaf].tint == tint
}

test "a click pinches a leaf's stalk that's under a graft, and another lets it go" {
  (from, to, on_stalk, tint) = each(
    (graft_start, graft_end, leaf_stalk, Tint.blue),
    (pixel(318, 475), pixel(543, 499), pixel(529, 494), Tint.violet),
    (pixel(780, 586), pixel(1122, 596), pixel(795, 582), Tint.orange),
  )

  var world = World()
  vine = copy world.plant.vine
  leaf = vine.all(:leaf).first_where(id => vine.stems[vine.stalk(id)].clearance(on_stalk) < 0)
    else panic("there's no stalk there")
  drag(edit world, from, to)
  graft = world.plant.vine.stems[first_graft]
  expect vine.sites[leaf].tint == tint and graft.clearance(on_stalk) < 0

  click(edit world, on_stalk)
  expect pinches(world) == [vine.stalk(leaf)]
  click(edit world, on_stalk)
  expect pinches(world).is_empty()
  click(edit world, graft.curve.at(0.5))
  expect pinches(world) == [first_graft]
}

type Grafting = between(u8, u8) | over(OwnStem)

test "a click at any stem's middle pinches just that stem, whatever is grafted or pinched" (
  grafts: [(Grafting, Bool); 12],
  pinched: List<OwnStem>,
) {
  set_time_limit(2m)
  var world = unstarted()
  joints = world.plant.vine.all(:joint)
  for (graft, is_pinched) in grafts {
    match graft {
      :between(a, b) => force_graft(edit world, joints[a % joints.size], joints[b % joints.size])
      :over(stem) => graft_near(edit world, middle_of(world, stem))
    }

    if is_pinched { force_pinch(edit world, world.plant.vine.stems.size - 1) }
  }

  for id in pinched { force_pinch(edit world, id) }
  for id in 0..own_stems {
    for _ in 0..2 {
      var expected = copy world.plant.vine.network
      expected.toggle_pinch(id)
      click(edit world, world.plant.vine.stems[id].curve.at(0.5))
      expect world.plant.vine.network == expected
    }
  }
}

test "each stem's spot is 8 pixels across, and the nearer middle wins where spots meet" {
  set_time_limit(2m)
  crossed = each(0..own_stems)
  var world = unstarted()
  for _ in 0..3 { graft_near(edit world, middle_of(world, crossed)) }
  for id in first_graft..first_graft + 3 { force_pinch(edit world, id) }
  for id in [crossed, first_graft, first_graft + 1, first_graft + 2] {
    for k in 0..20 {
      at = world.plant.vine.stems[id].curve.at(0.5) + direction(F32(k)) * (F32(k % 5) / 8)
      owner = spot_at(world, at) else panic("that's in a spot")
      target = target_at(world, at)
      is_under_fruit = target is :organ(fruit)
        and world.plant.vine.organ(fruit) == :fruit
        and gourds.gap_to(at, world.plant.site(fruit), 0) <= 0
      expect target == :stem(owner) or is_under_fruit
    }
  }
}

test "a fruit keeps its click where a graft's middle is behind it" {
  var world = World()
  fruit = world.plant.vine.all(:fruit)[1]
  graft_near(edit world, world.plant.site(fruit).center())
  expect target_at(world, world.plant.vine.stems[first_graft].curve.at(0.5)) == :organ(fruit)
}

// No graft's middle can be behind a tuber. This is the nearest, at 3 pixels from its skin.
test "a tuber keeps its click where a graft is behind it, and not where the graft shows" {
  var world = World()
  tuber = world.plant.vine.all(:tuber)[1]
  graft_near(edit world, world.plant.site(tuber).center())
  graft = world.plant.vine.stems[first_graft]
  behind = graft.curve.at(0.43) + vec2(0, 0.5)
  expect graft.clearance(behind) < 0 and target_at(world, behind) == :organ(tuber)
  expect target_at(world, graft.middle()) == :stem(first_graft)
}

// The claim about middles lets fruit and tubers keep their clicks, so it matters that they're
// clear.
test "no fruit of any size, and no tuber, comes near the middle of one of the vine's own stems" {
  plant = Plant(1)
  (vine, time) = (plant.vine, F32(each(0..64)))
  for id in vine.all(:tuber) {
    expect vine.stems.all(stem => tubers.gap_to(stem.middle(), vine.sites[id], time) > 1)
  }

  expect vine.all(:tuber).size == 4 and plant.orchard.hanging.size == 8
  for _, fruit in plant.orchard.hanging {
    for grains in 0..=u16(320) {
      site = Fruit { ..fruit, diet: [grains, 0, 0, 0, 0, 0, 0] }.grown_site()
      expect vine.stems.all(stem => gourds.gap_to(stem.middle(), site, time) > 1)
    }
  }
}
