// A gauge's chart: a bar for each second's grains, over the vine's nights and marks.
import ../plant/plant { ticks_per_second }
import ./diary { Act, Diary, chart_seconds }
import ./gauges { Gauge }
import ./tally { Counts }

// The plot's place in the chart. It has one more second than a chart keeps, for the one under way.
const plot_left = 26.0
const plot_top = 5.0
const plot_width = 227.0
const plot_height = 56.0
const plot_seconds = chart_seconds + 1

data Column { key second: Int, counts: Counts }

fn columns_of(gauge: Gauge, diary: Diary) -> List<Column> {
  gauge.bars.map(bar => Column { second: bar.second, counts: bar.counts })
    + [Column { second: diary.finished_seconds() + 1, counts: gauge.unfinished }]
}

// A round number of grains that no bar goes beyond.
fn scale_for(columns: [Column]) -> F64 {
  most =
    columns.map(column => max(column.counts.toward_base, column.counts.toward_tips)).max() else 0
  step = if most <= 20 { 5.0 } else if most <= 100 { 10.0 } else { 50.0 }
  max((F64(most) / step).ceil(), 1.0) * step
}

fn x_of(seconds: F64, diary: Diary) -> F64 {
  plot_left + (seconds - F64(diary.forgotten_seconds())) * plot_width / F64(plot_seconds)
}

pub view Chart(gauge: Gauge, diary: Diary) {
  (columns, start) = (columns_of(gauge, diary), diary.forgotten_seconds())
  scale = scale_for(columns)

  <svg
    class="chart"
    viewBox="0 0 254 85"
    role="img"
    aria-label="A chart of the grains that passed in each of the last {chart_seconds} seconds"
  >
    // In here, x is in seconds and y is in grains.
    <svg
      x={plot_left}
      y={plot_top}
      width={plot_width}
      height={plot_height}
      viewBox="{start} {-scale} {plot_seconds} {scale * 2.0}"
      preserveAspectRatio="none"
    >
      for second in diary.nights {
        <rect class="night" x={F64(second) - 1.0} y={-scale} width="1" height={scale * 2.0}/>
      }
      for column in columns {
        (x, up, down) =
          (F64(column.second) - 1.0, F64(column.counts.toward_base), F64(column.counts.toward_tips))
        if up > 0.0 { <rect class="up" x={x} y={-up} width="1" height={up}/> }
        if down > 0.0 { <rect class="down" x={x} y="0" width="1" height={down}/> }
      }
    </svg>
    for k, grains in [scale, 0.0, scale] key k {
      y = plot_top + plot_height * F64(k) / 2.0
      <line class="rule" x1={plot_left} x2={plot_left + plot_width} y1={y} y2={y}/>
      <text class="scale" x={plot_left - 4.0} y={y + 3.0}>{grains.to_fixed(0)}</text>
    }
    for fifties in start.ceil_div(50)..=(start + chart_seconds) / 50 {
      x = x_of(F64(fifties * 50), diary)
      <line class="rule" x1={x} x2={x} y1={plot_top} y2={plot_top + plot_height + 2.0}/>
      <text class="time" x={x.clamp(32.0, 240.0)} y="71">"{fifties * 50} s"</text>
    }
    for k, mark in diary.marks key k {
      x = x_of(F64(mark.tick) / F64(ticks_per_second), diary)
      <g class="mark {mark.act.name}">
        <line x1={x} x2={x} y1={plot_top} y2={plot_top + plot_height}/>
        <Sign act={mark.act} x={x} y={plot_top + plot_height * height_of(mark.act)}/>
      </g>
    }
    <Key/>
  </svg>
}

// Each kind has a height of its own, since all that's done in one pause is at the same moment.
table height_of(act: Act) -> F64 {
  :pinch      => 0.0
  :graft      => 0.15
  :cut        => 0.78
  :letting_go => 0.95
}

view Sign(act: Act, x: F64, y: F64) {
  match act {
    :pinch => <path class="pinch" d="M{x} {y} m-3 -3 h6 l-3 6 z"/>
    :letting_go => <path class="letting_go" d="M{x} {y} m-3 3 h6 l-3 -6 z"/>
    :graft => <path class="graft" d="M{x} {y} m-3.5 0 l3.5 -3.5 l3.5 3.5 l-3.5 3.5 z"/>
    :cut => <path class="cut" d="M{x} {y} m-3 -3 l6 6 m0 -6 l-6 6"/>
  }
}

view Key() {
  <g class="key" transform="translate(0 82)">
    <text>"Grains a second"</text>
    <Sign act={:pinch} x={82.0} y={-3.0}/>
    <text x="87">"pinch"</text>
    <Sign act={:letting_go} x={120.0} y={-3.0}/>
    <text x="125">"let go"</text>
    <Sign act={:graft} x={159.0} y={-3.0}/>
    <text x="164">"graft"</text>
    <Sign act={:cut} x={194.0} y={-3.0}/>
    <text x="199">"cut"</text>
    <path class="night" d="M219 -7 h7 v8 h-7 z"/>
    <text x="228">"night"</text>
  </g>
}
