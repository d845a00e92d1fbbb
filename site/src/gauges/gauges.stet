// The gauges that are on the vine. They're only ever shown the sap, and can't change it.
import ../rules/books { count_of }
import ../rules/network { Network, Pressure, VeinId, grain_pressure, renumbered }
import ../rules/passings { Passing }
import ./diary { chart_seconds }
import ./tally { Counts, Tally }

pub table Letter | label: Str {
  a              | "A"
  b              | "B"
  c              | "C"
}

// A pressure as it's read out, in the unit where a tuber's low mark is 6.50.
pub type Reading = Decimal(2)

fn reading_of(pressure: Pressure) -> Reading {
  claim -50 < result.units * 100 - pressure <= 50

  Reading.units((pressure * 100 + grain_pressure / 2) / grain_pressure)
}

pub data Pressures { base: Reading, tip: Reading }

// The grains of one finished second, and the pressures at its end.
pub data Bar { second: Int, counts: Counts, pressures: Pressures }

// `unfinished` has the grains of the second that's under way.
pub type Gauge {
  pub readonly stem: VeinId,
  pub readonly tally: Tally = Tally(),
  pub readonly bars: List<Bar> = [],
  pub readonly unfinished: Counts = Counts {},
}

pub fn Gauge.pressures(self, network: Network) -> Pressures {
  proved require @stem < network.veins.size

  (vein, nodes) = (network.veins[@stem], network.nodes[..])
  Pressures {
    base: reading_of(nodes[vein.from].pressure),
    tip: reading_of(nodes[vein.to].pressure),
  }
}

// Whether it has counted each of these passings that was on its own stem, and nothing else.
pub spec fn Gauge.has_counted(self, earlier: Gauge, passings: [Passing]) -> Bool {
  (now, was) = (@tally.counts, earlier.tally.counts)
  @stem == earlier.stem
    and now.toward_base == was.toward_base + count_of(passings, @stem, :toward_base)
    and now.toward_tips == was.toward_tips + count_of(passings, @stem, :toward_tips)
}

fn Gauge.watch(edit self, passings: [Passing]) {
  claim @has_counted(old self, passings)

  for passing in passings {
    if passing.vein != @stem { continue }
    @tally.add(passing.way)
    @unfinished.add(passing.way)
  }
}

pub type Gauges { pub readonly by_letter: Map<Letter, Gauge> = Map() }
  // No stem has two. There are three at most, since there are only three letters.
  claim every a, first in @by_letter {
    every b, second in @by_letter { a == b or first.stem != second.stem }
  }

pub fn Gauges.new() -> Gauges { Gauges {} }

pub spec fn Gauges.are_within(self, stem_count: Int) -> Bool {
  every _, gauge in @by_letter { gauge.stem < stem_count }
}

// What comes of setting a gauge on a stem: the letter that it takes, or why it's refused.
pub type Offer = free(Letter) | already_has(Letter) | too_many

pub fn Gauges.offer(self, stem: VeinId) -> Offer {
  if Letter.all.first_where(letter => @by_letter.get(letter)?.stem == stem) is some(letter) {
    return :already_has(letter)
  }

  letter = Letter.all.first_where(letter => not @by_letter.has(letter)) else return :too_many
  :free(letter)
}

pub fn Gauges.set(edit self, stem: VeinId) -> Offer {
  // It's refused only if the stem has one, or there are three. No other gauge is disturbed.
  claim (result is :free(_))
    == (every _, gauge in old @by_letter { gauge.stem != stem }
      and any letter: Letter { not (old @by_letter).has(letter) })
  claim every letter: Letter {
    @by_letter.get(letter)
      == if result == :free(letter) { some(Gauge { stem }) } else { (old @by_letter).get(letter) }
  }

  claim if result is :free(taken) {
    not (old @by_letter).has(taken)
      and every letter: Letter { Int(letter) >= Int(taken) or (old @by_letter).has(letter) }
  }

  offer = @offer(stem)
  if offer is :free(letter) { @by_letter[letter] = Gauge { stem } }
  offer
}

pub fn Gauges.zero(edit self, letter: Letter) {
  if edit @by_letter.get(letter) is some(gauge) { gauge.tally = Tally() }
}

pub fn Gauges.remove(edit self, letter: Letter) { _ = @by_letter.swap_remove(letter) }

// Whether there are the same gauges with the same readings, and the stems after this one have each
// moved down by one.
pub spec fn Gauges.survive_cut(self, earlier: Gauges, cut: VeinId) -> Bool {
  (every letter, _ in @by_letter { earlier.by_letter.has(letter) })
    and every letter, was in earlier.by_letter {
      @by_letter.get(letter) is some(now)
        and now == Gauge { ..was, stem: now.stem }
        and now.stem == if was.stem < cut { was.stem } else { was.stem - 1 }
    }
}

// Keeps each gauge on its own stem, when one that has no gauge is removed.
pub fn Gauges.renumber(edit self, removed: VeinId) {
  proved require every _, gauge in @by_letter { gauge.stem != removed }
  claim @survive_cut(old self, removed)

  for _, edit gauge in @by_letter { gauge.stem = renumbered(gauge.stem, removed) }
}

// `passings` are those of one tick, in the whole vine.
pub fn Gauges.watch(edit self, passings: [Passing]) {
  for _, edit gauge in @by_letter { gauge.watch(passings) }
}

pub fn Gauges.finish_second(edit self, second: Int, network: Network) {
  proved require @are_within(network.veins.size)

  for _, edit gauge in @by_letter {
    counts = replace(edit gauge.unfinished, Counts {})
    gauge.bars.push(Bar { second, counts, pressures: gauge.pressures(network) })
    if gauge.bars.size > chart_seconds { _ = gauge.bars.remove(0) }
  }
}
