import ./plant/orchard { Fruit }
import ./testing/worlds { mouse }

// The claim about middles lets fruit and tubers keep their clicks, so it matters that they're
// clear.
test "no fruit of any size, and no tuber, comes near the middle of one of the vine's own stems" {
  plant = Plant(1)
  (vine, time) = (plant.vine, F32(each(0..64)))
  for id in vine.all(:tuber) {
    expect vine.stems.all(stem => tubers.gap_to(stem.middle(), vine.sites[id], time) > 1)
  }

  expect vine.all(:tuber).size == 4 and plant.orchard.hanging.size == 8
  for _, fruit in plant.orchard.hanging {
    for grains in 0..=u16(320) {
      site = Fruit { ..fruit, diet: [grains, 0, 0, 0, 0, 0, 0] }.grown_site()
      expect vine.stems.all(stem => gourds.gap_to(stem.middle(), site, time) > 1)
    }
  }
}

test "a graft can be picked up at any joint, and dropped on any other" {
  plant = Plant(1)
  joints = plant.vine.all(:joint)
  for k, from in joints {
    to = joints[(k + 40) % joints.size]
    var hand = Hand()
    hand.press(mouse(plant.vine.sites[from].at), plant, Look {})
    hand.move(mouse(plant.vine.sites[to].at), plant, Look {})
    expect hand.release() == :graft(from, to)
  }
}
