import ./growth

fn first_fruit() -> NodeId { growth.grow().all(:fruit)[0] }

fn Orchard.fruit(self) -> Fruit { @hanging.get(first_fruit()) else panic("it isn't there") }

test "a fruit's diet counts exactly the tints that fed it" (tints: List<Tint>) {
  var orchard = Orchard(growth.grow())
  node = first_fruit()
  for tint in tints { orchard.feed(node, 1, tint) }

  since_it_set = tints[tints.size - tints.size % ripe_grains..]
  for tint in Tint.all {
    expect orchard.fruit().diet[Int(tint)] == since_it_set.count(other => other == tint)
  }

  expect orchard.hanging.all((id, fruit) => id == node or fruit.grains() == 0)
}

test "a ripe fruit drops with its colors, lands, and rots away" {
  var orchard = Orchard(growth.grow())
  node = first_fruit()
  for _ in 0..319 { orchard.feed(node, 1, :pink) }
  expect orchard.fallen.is_empty()

  orchard.feed(node, 2, :teal)
  expect orchard.fallen.map(windfall => windfall.diet) == [[0, 319, 0, 0, 1, 0, 0]]
  expect orchard.fruit().grains() == 0 and orchard.fruit().feeders.is_empty()

  for _ in 0..500 { orchard.age(0.02) }
  center = orchard.fallen[0].site.center()
  expect 0 < sinkhole.floor_y(center.x) - center.y < 2

  for _ in 0..3100 { orchard.age(0.02) }
  expect orchard.fallen.is_empty()
}
