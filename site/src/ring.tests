import ./hand { Target }

test "the ring can stop on every stem and every organ" {
  set_time_limit(2m)
  var world = World(), ring = Ring(), found = Set<Target>()
  for _ in 0..200 { ring.obey(:left, edit world) }
  for _ in 0..200 { ring.obey(:up, edit world) }
  expect ring.at == stage.top_left

  for row in 0..106 {
    for _ in 0..168 {
      ring.obey(if row % 2 == 0 { :right } else { :left }, edit world)
      found.add(world.hand.target)
    }

    ring.obey(:down, edit world)
  }

  for id in 0..world.plant.vine.stems.size { expect found.has(:stem(id)) }
  for id, node in world.plant.vine.network.nodes {
    expect found.has(:organ(id)) == (node.organ != :joint)
  }
}

test "a hidden ring changes nothing, and nor does a graft that's given up" {
  var world = World(), ring = Ring()
  before = copy world.plant.vine.network
  far_down = List.filled(9, RingKey.down)
  keys: List<RingKey> = each(
    [:pinch],
    [:down, :put_away, :pinch],
    [:graft] + far_down + [:graft],
    [:down, :graft, :graft],
    [:down, :graft] + far_down + [:put_away, :graft, :graft],
  )

  for key in keys { ring.obey(key, edit world) }
  expect world.plant.vine.network == before
}
