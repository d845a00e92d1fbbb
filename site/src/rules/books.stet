// The books of one part of the vine, which a gauge on the only way in has to agree with. Only
// claims use these. Here a part takes in the nearer half of each vein that meets its nodes.
import ./moves { Place }
import ./network { Network, Vein, VeinId }
import ./parts { Part, leads_into }
import ./passings { Passing, Way }
import ./sap { Sap }

// What a part holds, plus what it has used, less what its own leaves have made.
pub spec fn imports(sap: Sap, veins: [Vein], part: Part) -> Int {
  held = sap.grains.count(grain => is_in(veins, part, grain.place))
  used = sap.eaten.count(grain => is_in(veins, part, grain.place))
  made =
    sap.grains.count(grain => part.has(grain.leaf)) + sap.eaten.count(grain => part.has(grain.leaf))
  held + used - made
}

pub spec fn is_in(veins: [Vein], part: Part, place: Place) -> Bool {
  match place {
    :resting(node) | :stored(node) => part.has(node)
    :flowing(id, along) => veins.get(id) is some(vein)
      and part.has(if along * 2 < vein.length { vein.from } else { vein.to })
  }
}

// Whether a stem leads into a part, and any other that does is pinched.
pub spec fn is_only_way(veins: [Vein], part: Part, stem: VeinId) -> Bool {
  stem < veins.size and every id, vein in veins {
    leads_in = leads_into(vein, part)
    if id == stem { leads_in } else { vein.is_pinched or not leads_in }
  }
}

// Grains in less grains out, whichever end of the stem the part is at.
pub spec fn net_in(
  veins: [Vein],
  part: Part,
  stem: VeinId,
  toward_base: Int,
  toward_tips: Int,
) -> Int {
  if veins.get(stem) is some(vein) and part.has(vein.to) {
    toward_tips - toward_base
  } else {
    toward_base - toward_tips
  }
}

pub spec fn count_of(passings: [Passing], stem: VeinId, way: Way) -> Int {
  passings.count(passing => passing.vein == stem and passing.way == way)
}

// Whether the latest passings account for all that any such part has gained or lost.
pub spec fn is_kept(before: Sap, after: Sap, veins: [Vein]) -> Bool {
  every part: Part {
    every stem: VeinId {
      if is_only_way(veins, part, stem) {
        imports(after, veins, part) - imports(before, veins, part) == net_in(
          veins,
          part,
          stem,
          count_of(after.passings, stem, :toward_base),
          count_of(after.passings, stem, :toward_tips),
        )
      }
    }
  }
}

// Making sugar and using it bring none in, and take none out.
pub spec fn is_unchanged(before: Sap, after: Sap, veins: [Vein]) -> Bool {
  every part: Part { imports(after, veins, part) == imports(before, veins, part) }
}

// Nor does a cut, for a part whose only way in is some other stem. It leaves the `remaining` veins.
pub spec fn is_kept_by_cut(
  before: Sap,
  after: Sap,
  veins: [Vein],
  remaining: [Vein],
  cut: VeinId,
) -> Bool {
  every part: Part {
    every stem: VeinId {
      if stem != cut and is_only_way(veins, part, stem) {
        imports(after, remaining, part) == imports(before, veins, part)
      }
    }
  }
}

pub proof fn cuts_keep_the_books(
  before: Sap,
  after: Sap,
  network: Network,
  remaining: Network,
  cut: VeinId,
) {
  require remaining.is_without(network, cut) and after.survives_cut(before, network, cut)
  require before.is_in(network) and every grain in before.eaten { grain.place is :resting(_) }
  claim is_kept_by_cut(before, after, network.veins, remaining.veins, cut)

  prove every part: Part {
    if network.veins[cut].is_pinched or not leads_into(network.veins[cut], part) {
      imports(after, remaining.veins, part) == imports(before, network.veins, part)
    }
  } by {
    prove every k, grain in before.grains {
      is_in(remaining.veins, part, after.grains[k].place) == is_in(network.veins, part, grain.place)
    }

    prove after.grains.count(grain => is_in(remaining.veins, part, grain.place))
      == before.grains.count(grain => is_in(network.veins, part, grain.place))
  }
}
