// Grains that pass the middle of a vein, which is where a gauge counts them.
import ./laws
import ./moves { Place }
import ./network { Network, VeinId }

// A vein's `from` end is its base, and its `to` end is its tip.
pub type Way = toward_base | toward_tips

pub data Passing { vein: VeinId, way: Way }

// The middle that a grain passed in this move, if any. It enters a vein at the very end, so only
// one that was already flowing can have. In a short vein, that move may also take it out.
pub fn passing_of(network: Network, before: Place, after: Place) -> Passing? {
  proved require laws.is_lawful(network, before, after)
  claim every passing: Passing {
    (result == passing) == laws.passes(network, before, after, passing)
  }

  :flowing(id, start) = before else return none
  vein = network.veins[id]
  was_tip_side = start * 2 >= vein.length
  is_tip_side = if after is :flowing(_, end) {
    end * 2 >= vein.length
  } else {
    after == :resting(vein.to)
  }

  if is_tip_side == was_tip_side { return none }
  Passing { vein: id, way: if is_tip_side { :toward_tips } else { :toward_base } }
}
