// Small networks for the tests in this folder.
import ./network { Network, Organ, Vein }

// Organs in a row, where vein k runs from node k to node k + 1.
pub fn chain(organs: [Organ]) -> Network {
  var network = Network()
  for organ in organs {
    id = network.add_node(organ)
    if id > 0 {
      network.add_vein(Vein { from: id - 1, to: id, length: 1000, bore: 20 })
    }
  }

  network
}

pub fn settled(take network: Network, sugar: [Size]) -> Network {
  for _ in 0..600 { network.settle(sugar) }
  network
}
