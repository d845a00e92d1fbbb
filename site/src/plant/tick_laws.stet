// What one tick of the whole plant may do. Only claims use these.
import ../rules/laws
import ../rules/sap { Grain, follows }
import ./plant { Plant }

pub spec fn is_lawful(before: Plant, after: Plant) -> Bool {
  keeps_the_vine(before, after)
    and moves_each_grain_once(before, after)
    and loses_no_grain(before, after)
}

// Time changes the pressures, but no pinch, graft or organ.
spec fn keeps_the_vine(before: Plant, after: Plant) -> Bool {
  after.vine.network.has_plumbing_of(before.vine.network)
    and identical(after.vine.sites, before.vine.sites)
    and identical(after.vine.stems, before.vine.stems)
}

// Each grain has made one lawful move, by the pressures and pinches that the vine has now. It set
// off from where it was, or from its own leaf if it's new.
spec fn moves_each_grain_once(before: Plant, after: Plant) -> Bool {
  network = after.vine.network
  every grain in after.sap.grains {
    if grain.serial < before.sap.made {
      any earlier in before.sap.grains { follows(network, earlier, grain) }
    } else {
      laws.is_lawful(network, :resting(grain.leaf), grain.place)
    }
  }
}

// A grain is only gone if it was used in this tick, at the place where it was.
pub spec fn loses_no_grain(before: Plant, after: Plant) -> Bool {
  every earlier in before.sap.grains {
    (any grain in after.sap.grains { grain.serial == earlier.serial })
      or (any k in before.sap.eaten.size..after.sap.eaten.size { after.sap.eaten[k] == earlier })
  }
}
