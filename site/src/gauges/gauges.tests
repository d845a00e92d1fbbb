test "a gauge takes the first free letter, unless its stem has one or there are three" {
  var gauges = Gauges()
  expect gauges.set(7) == :free(:a) and gauges.set(7) == :already_has(:a)
  expect gauges.set(8) == :free(:b) and gauges.set(9) == :free(:c) and gauges.set(10) == :too_many

  gauges.remove(:b)
  gauges.remove(:a)
  expect gauges.set(9) == :already_has(:c) and gauges.set(8) == :free(:a)
}

test "a gauge counts just its own stem, and Zero clears just that gauge, direction and all" {
  var gauges = Gauges()
  for stem in [7, 8] { _ = gauges.set(stem) }
  for vein in [7, 8, 9] {
    gauges.watch(List.filled(9, Passing { vein, way: :toward_base }))
  }

  gauges.zero(:a)
  for vein in [7, 8, 9] {
    gauges.watch(List.filled(5, Passing { vein, way: :toward_tips }))
  }

  seen = gauges.by_letter.values().map(gauge => gauge.tally)
  expect seen.map(tally => (tally.counts.toward_base, tally.counts.toward_tips, tally.turns))
    == [(0, 5, 0), (9, 5, 1)]
}

test "a pressure is read to the nearest hundredth" {
  expect [0, 49, 50, 65_000, 99_949, 99_950, 400_000].map(pressure => "{reading_of(pressure)}")
    == ["0.00", "0.00", "0.01", "6.50", "9.99", "10.00", "40.00"]
}
