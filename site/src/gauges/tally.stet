// A gauge's counts of the grains that have passed it, and of the times that they've turned around.
import ../rules/passings { Way }

pub data Counts { toward_base: Int = 0, toward_tips: Int = 0 }

pub fn Counts.add(edit self, way: Way) {
  match way {
    :toward_base => @toward_base += 1
    :toward_tips => @toward_tips += 1
  }
}

// This many grains in a row one way set the direction, so that a few which dither make no turn.
const deciding_run = 5

// The last `run` grains all went the `latest` way. A run stops growing once it has decided.
pub type Tally {
  pub readonly counts: Counts = Counts {},
  pub readonly turns: Int = 0,
  direction: Way? = none,
  latest: Way? = none,
  run: Int = 0,
}

pub fn Tally.new() -> Tally { Tally {} }

pub fn Tally.add(edit self, way: Way) {
  @counts.add(way)
  if @latest != way { (@latest, @run) = (way, 0) }
  if @run < deciding_run { @run += 1 }
  if @run < deciding_run or @direction == way { return }
  if @direction is not none { @turns += 1 }
  @direction = way
}
