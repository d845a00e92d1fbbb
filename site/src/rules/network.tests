import ./dice { luck_range }
import ./fixtures { chain, settled }
import ./moves { Place }

test "sap runs away from whichever leaf has the sugar" {
  forward = settled(chain([:leaf, :joint, :leaf]), [20, 0, 0])
  expect forward.current(0) > 0 and forward.current(1) > 0
  expect forward.outflow(1, 0) == 0 and forward.outflow(1, 1) == forward.current(1)

  backward = settled(forward, [0, 0, 20])
  expect backward.current(0) < 0 and backward.current(1) < 0
}

test "a fruit pulls harder than a shaded leaf" {
  network = settled(chain([:fruit, :leaf, :leaf]), [0, 20, 0])
  expect network.outflow(1, 0) > 3 * network.outflow(1, 1) > 0
}

test "no pressure crosses a pinch until it's let go" {
  var network = chain([:leaf, :joint, :root])
  network.toggle_pinch(1)
  network = settled(network, [20, 0, 0])
  expect network.nodes[1].pressure > 19 * grain_pressure
  expect network.nodes[2].pressure == 0 and network.current(1) == 0

  network.toggle_pinch(1)
  expect settled(network, [20, 0, 0]).nodes[2].pressure > 10 * grain_pressure
}

test "no pressure is higher than the richest organ's sugar makes it" (a: u8, b: u8, organ: Organ) {
  network = settled(chain([:leaf, organ, :tuber]), [a, 0, b])
  expect network.nodes.all(node => node.pressure <= Int(max(a, b)) * grain_pressure)
}

// Bores of up to 1,021 cover those of the vine.
data Shoot { parent: u8, girth: u8 }

test "sap comes to rest wherever it has nowhere to go" (shoots: [Shoot; 5], levels: [u8; 2]) {
  var network = chain([:tuber])
  for shoot in shoots {
    to = network.add_node(:joint)
    network.add_vein(Vein {
      from: shoot.parent % to,
      to,
      length: 1000,
      bore: 1 + Int(shoot.girth) * 4,
    })
  }

  for grains in levels {
    for _ in 0..100 { network = settled(network, [grains, 0, 0, 0, 0, 0]) }
    expect network.nodes.all(node => node.pressure == min(Int(grains), 200) * 2000)
  }
}

test "sap comes to rest in any tangle of loops, unless its organs' sugar differs" (
  shoots: [(Shoot, u8); 7],
  grafts: [(u8, Shoot); 3],
  organs: [Organ; 2],
  level: u8,
) {
  set_time_limit(2m)
  var network = chain([:joint])
  for k, (shoot, start) in shoots {
    to = network.add_node(if k >= 5 { organs[k - 5] } else { :joint })
    network.nodes[to].pressure = Int(start) * 1000
    network.add_vein(shoot.vein(min(to, 6), to))
  }

  for (end, graft) in grafts {
    if graft.parent % 6 != end % 6 { network.add_vein(graft.vein(6, end % 6)) }
  }

  sugar: List<Size> = network.nodes.map(node => node.organ.volume * (level % 41))
  for _ in 0..200 {
    if network.is_level() { break }
    network = settled(network, sugar)
  }

  expect network.is_level()
}

fn Shoot.vein(self, parents: Size, to: NodeId) -> Vein {
  Vein { from: @parent % parents, to, length: 1000, bore: 11 + Int(@girth) * 4 }
}

fn Network.is_level(self) -> Bool { @nodes.all(node => node.pressure == @nodes[0].pressure) }

// Whether any roll of the dice makes this move in a tuber, given the state of its stalk.
fn can_move(
  from: Place,
  to: Place,
  own_end: Pressure,
  other_end: Pressure,
  is_pinched: Bool,
) -> Bool {
  var network = chain([:joint, :tuber])
  (network.nodes[0].pressure, network.nodes[1].pressure) = (other_end, own_end)
  if is_pinched { network.toggle_pinch(0) }
  for luck in 0..luck_range {
    if moves.next_place(network, [0, 1], from, luck) == to { return true }
  }

  false
}

test "a tuber releases just when its stalk is open and both ends are below the mark" {
  (own_end, other_end, releases) = each(
    (30_000, 65_000, false),
    (30_000, 64_999, true),
    (65_000, 30_000, false),
    (64_999, 30_000, true),
    (30_000, 30_000, true),
    (30_000, 400_000, false),
  )

  expect can_move(:stored(1), :resting(1), own_end, other_end, false) == releases
  expect not can_move(:stored(1), :resting(1), own_end, other_end, true)
}

test "a tuber banks by its own end alone" {
  (other_end, is_pinched) = (each(0, 400_000), each(false, true))
  expect can_move(:resting(1), :stored(1), 75_001, other_end, is_pinched)
  expect not can_move(:resting(1), :stored(1), each(64_999, 75_000), other_end, is_pinched)
}
