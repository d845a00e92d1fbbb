import ./plant/orchard { Fruit }

// The claim about middles lets fruit and tubers keep their clicks, so it matters that they're
// clear.
test "no fruit of any size, and no tuber, comes near the middle of one of the vine's own stems" {
  plant = Plant(1)
  vine = plant.vine
  var organs = vine.all(:tuber).map(id => (Organ.tuber, vine.sites[id]))
  for _, fruit in plant.orchard.hanging {
    for grains in 0..=u16(320) {
      organs.push((:fruit, Fruit { ..fruit, diet: [grains, 0, 0, 0, 0, 0, 0] }.grown_site()))
    }
  }

  expect organs.size == 4 + 8 * 321
  for (organ, site) in organs {
    expect vine.stems.all(stem => gap_to_organ(organ, site, stem.middle()) > 1)
  }
}

test "a graft can be picked up at any joint, and dropped on any other" {
  plant = Plant(1)
  joints = plant.vine.all(:joint)
  for k, from in joints {
    to = joints[(k + 40) % joints.size]
    var hand = Hand()
    hand.press(Touch { at: plant.vine.sites[from].at, reach: 1 }, plant)
    hand.move(Touch { at: plant.vine.sites[to].at, reach: 1 }, plant)
    expect hand.release() == :graft(from, to)
  }
}
