// A part of the vine is any set of its nodes. Only claims and proofs speak of parts.
import ./network { Network, NodeId, Vein }

pub type Part = Set<NodeId>

// Whether a vein has one end in a part, and the other outside it.
pub spec fn leads_into(vein: Vein, part: Part) -> Bool { part.has(vein.from) != part.has(vein.to) }

// Whether a part is ringed by pinches, so that no open vein leads into it.
pub spec fn is_ringed(network: Network, part: Part) -> Bool {
  every vein in network.veins { vein.is_pinched or not leads_into(vein, part) }
}
