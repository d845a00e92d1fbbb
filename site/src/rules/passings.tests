import ./dice { Dice }
import ./fixtures { chain, settled }
import ./network { Vein }
import ./sap { Sap }

test "exactly at the middle is the tip side" {
  outward = settled(chain([:leaf, :fruit]), [40, 0])
  expect passing_of(outward, :flowing(0, 400), :flowing(0, 499)) is none
  expect passing_of(outward, :flowing(0, 499), :flowing(0, 500))
    == Passing { vein: 0, way: :toward_tips }
  expect passing_of(outward, :flowing(0, 500), :flowing(0, 600)) is none

  inward = settled(chain([:fruit, :leaf]), [0, 40])
  expect passing_of(inward, :flowing(0, 600), :flowing(0, 500)) is none
  expect passing_of(inward, :flowing(0, 500), :flowing(0, 499))
    == Passing { vein: 0, way: :toward_base }
}

test "each grain that gets through a vein passes its middle once, however short it is" {
  var network = Network(), sap = Sap(), dice = Dice(1), passed = List<Passing>()
  (leaf, fruit) = (network.add_node(:leaf), network.add_node(:fruit))
  (from, to, way) = each((leaf, fruit, Way.toward_tips), (fruit, leaf, Way.toward_base))
  network.add_vein(Vein { from, to, length: each(1, 2, 3, 100, 401, 1000), bore: 20 })
  network = settled(network, [40, 0])
  for _ in 0..30 { sap.make(leaf) }
  for _ in 0..2000 {
    sap.flow(network, edit dice)
    passed.extend(sap.passings)
  }

  expect sap.census(2).resting == [0, 30] and passed == List.filled(30, Passing { vein: 0, way })
}
