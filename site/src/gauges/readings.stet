// The file that "Save readings" downloads.
import csv
import ./gauges { Bar, Gauges, Letter }

const header: List<Text> = [
  "second", "gauge", "toward_base", "toward_tips", "base_pressure", "tip_pressure",
]

pub fn to_csv(gauges: Gauges) -> Text {
  claim never panics

  var rows = List<(Letter, Bar)>()
  for letter, gauge in gauges.by_letter { rows.extend(gauge.bars.map(bar => (letter, bar))) }
  rows.sort_by(((letter, bar)) => (bar.second, Int(letter)))

  var file = csv.Writer.for_people(',', line_ending: :lf)
  file.write_row(header)
  for (letter, bar) in rows {
    file.write_row([
      "{bar.second}",
      "{letter.label}",
      "{bar.counts.toward_base}",
      "{bar.counts.toward_tips}",
      "{bar.pressures.base}",
      "{bar.pressures.tip}",
    ])
  }

  file.take_text()
}
