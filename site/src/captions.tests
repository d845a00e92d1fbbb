import shading { Vec2 }
import ./pointing { Appearance }
import ./testing/places { first_graft, on_tuber, pixel }
import ./testing/plants { afternoon, bask, forenoon, midnight, noon }
import ./testing/worlds { mouse, paused, point, step }

fn caption_at(at: Vec2, plant: Plant) -> Text {
  var hand = Hand()
  hand.move(mouse(at), plant, Appearance {})
  caption(hand, plant)
}

test "a stem's caption follows its sap" {
  var plant = Plant(1)
  on_trunk = plant.vine.stems[0].curve.at(0.7)
  expect caption_at(on_trunk, plant).starts_with("The sap here is still.")

  (sun, way) = each((forenoon, "base"), (afternoon, "tips"))
  bask(edit plant, sun, 5)
  expect caption_at(on_trunk, plant).starts_with("The sap here runs toward the {way}.")
}

test "a tuber's caption says what it's doing" {
  var plant = Plant(1)
  tuber = plant.vine.all(:tuber)[0]
  expect about_tuber(plant, tuber)
    == "This tuber holds 0 of 800 grains. Its vein runs low, but it has nothing to give."

  bask(edit plant, forenoon, 30)
  expect about_tuber(plant, tuber).ends_with("so it's banking any surplus.")

  bask(edit plant, forenoon, 60)
  expect about_tuber(plant, tuber)
    == "This tuber holds 800 of 800 grains. It releases none until its own vein runs low."

  bask(edit plant, midnight, 35)
  expect about_tuber(plant, tuber).ends_with("releasing them whenever its vein runs low.")
}

test "a tuber that's pinched off isn't said to be supplied, or to be feeding the vine" {
  var plant = Plant(1)
  bask(edit plant, forenoon, each(0, 30, 90))
  bask(edit plant, each(forenoon, midnight), 20)
  tuber = plant.vine.all(:tuber)[0]
  plant.toggle_pinch(plant.vine.stalk(tuber))
  bask(edit plant, midnight, 20)
  said = about_tuber(plant, tuber)
  expect said.cut_text("grains. ").1 == "Its stalk is pinched, so no sugar gets in or out."
}

test "a tuber's vein isn't said to run low while its other end is well supplied" {
  var plant = Plant(1)
  tuber = plant.vine.all(:tuber)[0]
  stalk = plant.vine.stalk(tuber)
  plant.toggle_pinch(stalk)
  bask(edit plant, forenoon, 30)
  plant.toggle_pinch(stalk)
  network = plant.vine.network
  expect network.nodes[tuber].pressure < moves.low_mark
  expect network.nodes[network.veins[stalk].from].pressure > moves.high_mark
  expect about_tuber(plant, tuber).ends_with("well supplied, so it's banking any surplus.")
}

test "a fruit's caption lists its tints, with the largest share first" {
  fruit = Fruit {
    site: Plant(1).vine.sites[0],
    diet: [5, 0, 0, 60, 0, 0, 15],
    feeders: Set.of([1, 2, 3, 4]),
  }

  expect about_fruit(fruit)
    == "This fruit is 25% ripe, on grains from 4 leaves: 60 blue, 15 orange, 5 red."
}

test "a graft's caption says whether it will take" {
  var plant = Plant(1)
  expect about_graft(plant.vine, 0, 1) == "These two are already joined."
  expect about_graft(plant.vine, 1, 5) == "Let go to graft them together."
  for joint in plant.vine.all(:joint) { _ = plant.graft(0, joint) }
  expect about_graft(plant.vine, 1, 5).starts_with("The vine can't take more than 12 grafts.")
}

test "a graft's sap runs neither toward the base nor toward the tips" {
  var plant = Plant(1)
  expect plant.graft(4, 20)
  bask(edit plant, forenoon, 5)
  expect about_stem(plant.vine, first_graft).starts_with("The sap here is crossing a graft.")
}

test "a leaf's caption follows its role, and leaves out its stored grains" {
  var plant = Plant(1)
  bask(edit plant, noon, 20)
  leaf = plant.vine.all(:leaf).first_where(id => plant.vine.sites[id].tint == :blue)
    else panic("there are no blue leaves")
  own = plant.sap.grains.filter(grain => grain.leaf == leaf)
  stored = own.count(grain => grain.place is :stored(_))
  expect stored > 0
  expect about_leaf(plant, leaf)
    == "This blue leaf is a feeder, making sugar in the sun. It has {own.size - stored} grains on the move."

  plant.toggle_pinch(plant.vine.stalk(leaf))
  (sun, seconds, role) = each(
    (noon, 10, "is too full of sugar"),
    (midnight, 1, "using sugar in the shade"),
    (midnight, 60, "is going hungry"),
  )

  bask(edit plant, sun, seconds)
  expect about_leaf(plant, leaf).contains(role)
}

test "after 30 seconds, a fruit, a tuber and a root each say how they stand" {
  var world = paused()
  step(edit world, 30)
  for (at, said) in [
    (
      pixel(225, 495),
      "This fruit is 67% ripe, on grains from 22 leaves: 113 pink, 65 red, 19 violet, 18 blue.",
    ),
    (
      on_tuber,
      "This tuber holds 647 of 800 grains. Its vein is well supplied, so it's banking any surplus.",
    ),
    (pixel(674, 785), "A root never sees the sun, so it's always a dependent."),
  ] {
    point(edit world, at)
    expect about_world(world) == said
  }
}
