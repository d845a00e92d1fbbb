import ./fixtures { chain, settled }
import ./network { Organ }

const empty_stores: List<Size> = [0, 0, 0]

// A leaf that's full of sugar feeds a root, through a joint.
fn feeding_root() -> Network { settled(chain([:leaf, :joint, :root]), [30, 0, 0]) }

// How many of all the possible rolls send a grain from one place to another.
fn rolls_leading(network: Network, from: Place, to: Place) -> Int {
  var rolls = 0
  stores: List<Size> = List.filled(network.nodes.size, 0)
  for luck in 0..luck_range {
    if next_place(network, stores, from, luck) == to { rolls += 1 }
  }

  rolls
}

test "a grain travels from a rich leaf to a root, and stays there" {
  network = feeding_root()
  var place = Place.resting(0)
  for _ in 0..60 { place = next_place(network, empty_stores, place, 0) }
  expect place == :resting(2)
}

test "a grain turns around in the middle of a vein when the pressure does" {
  forward = settled(chain([:leaf, :leaf]), [30, 0])
  expect next_place(forward, empty_stores, :flowing(0, 500), 0) is :flowing(0, along)
    and along > 500

  backward = settled(forward, [0, 30])
  expect next_place(backward, empty_stores, :flowing(0, 500), 0) is :flowing(0, along)
    and along < 500
}

test "a pinch holds the grains that are in it, and lets no more in" (luck: Luck) {
  var network = feeding_root()
  network.toggle_pinch(1)
  expect next_place(network, empty_stores, :flowing(1, 999), luck) == :flowing(1, 999)
  expect next_place(network, empty_stores, :resting(1), luck) == :resting(1)
}

test "at a fork, grains divide as the sap does" {
  network = settled(chain([:fruit, :leaf, :root]), [0, 30, 0])
  to_fruit = rolls_leading(network, :resting(1), :flowing(0, 1000))
  to_root = rolls_leading(network, :resting(1), :flowing(1, 0))
  expect to_root > 0
  expect to_fruit * 10 / to_root == network.outflow(1, 0) * 10 / network.outflow(1, 1)
}

test "a tuber banks above the high mark, releases below the low one, and rests between" {
  (sugar, banks, releases) = each((12, true, false), (7, false, false), (3, false, true))
  network = settled(chain([:leaf, :tuber]), [sugar, sugar * Organ.tuber.volume])
  expect (rolls_leading(network, :resting(1), :stored(1)) > 0) == banks
  expect (rolls_leading(network, :stored(1), :resting(1)) > 0) == releases
}

test "a tuber goes by its own vein, even if the rest of the vine is starving" {
  var network = chain([:tuber, :joint, :joint, :tuber])
  network.toggle_pinch(1)
  network = settled(network, [7 * Organ.tuber.volume, 0, 0, 0])
  expect rolls_leading(network, :stored(0), :stored(0)) == luck_range
  expect rolls_leading(network, :stored(3), :resting(3)) > 0
}

test "a removed vein's grains go to its lower end, or to the nearer one if they're level" {
  level = chain([:leaf, :joint, :leaf])
  for (network, ends) in [
    (settled(level, [30, 0, 0]), [1, 1, 1, 1]),
    (settled(level, [0, 0, 30]), [0, 0, 0, 0]),
    (level, [0, 0, 1, 1]),
  ] {
    for k, along in [0, 499, 500, 1000] {
      expect place_without(network, 0, :flowing(0, along)) == :resting(ends[k])
    }
  }
}

test "a grain in any other vein stays in it, under that vein's new id" {
  network = settled(chain([:leaf, :joint, :joint, :root]), [30, 0, 0, 0])
  expect place_without(network, 1, :flowing(0, 7)) == :flowing(0, 7)
  expect place_without(network, 1, :flowing(2, 7)) == :flowing(1, 7)
  expect place_without(network, 1, :resting(2)) == :resting(2)
}
