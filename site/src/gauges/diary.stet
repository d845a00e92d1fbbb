// What every chart shares: the vine's own clock, its nights, and what has been done to it.
import ../plant/plant { ticks_per_second }

// A chart keeps this many finished seconds, which is two days and two nights.
pub const chart_seconds = 216

pub type Act = pinch | letting_go | graft | cut

pub data Mark { tick: Int, act: Act }

// `nights` has the number of each second that ended with the sun down. They're numbered from 1.
pub type Diary {
  pub readonly ticks: Int = 0,
  pub readonly nights: List<Int> = [],
  pub readonly marks: List<Mark> = [],
}
  claim @ticks >= 0

pub fn Diary.new() -> Diary { Diary {} }

pub fn Diary.finished_seconds(self) -> Int { @ticks / ticks_per_second }

// How many seconds have gone off the left of the charts.
pub fn Diary.forgotten_seconds(self) -> Int { max(@finished_seconds() - chart_seconds, 0) }

pub fn Diary.mark(edit self, act: Act) { @marks.push(Mark { tick: @ticks, act }) }

// Returns the second that this tick finishes, if any.
pub fn Diary.tick(edit self, is_night: Bool) -> Int? {
  @ticks += 1
  if @ticks % ticks_per_second != 0 { return none }
  if is_night { @nights.push(@finished_seconds()) }

  forgotten = @forgotten_seconds()
  @nights.retain(second => second > forgotten)
  @marks.retain(mark => mark.tick >= forgotten * ticks_per_second)
  @finished_seconds()
}
