fn tally_of(ways: [Way]) -> Tally {
  var tally = Tally()
  for way in ways { tally.add(way) }
  tally
}

fn turns_in(grains: Str) -> Int {
  tally_of(grains.bytes.map(grain => if grain == 'b' {
    Way.toward_base
  } else {
    :toward_tips
  })).turns
}

test "five grains in a row set the direction, and only a change of it is a turn" {
  expect turns_in("") == 0 and turns_in("bbbbb") == 0 and turns_in("bbbbttttt") == 0
  expect turns_in("bbbbbtttt") == 0 and turns_in("bbbbbttttt") == 1
  expect turns_in("bbbbbttttbtttt") == 0 and turns_in("bbbbbttttbbbbb") == 0
  expect turns_in("tttttttttttbbbbbbbbbbbttttt") == 2
}

test "the tally matches a slow model" (runs: List<(Way, u8)>) {
  ways = runs.flat_map(((way, length)) => List.filled(length % 8, way))
  var settings = List<Way>()
  for end in 5..=ways.size {
    if ways[end - 5..end].all(way => way == ways[end - 1]) { settings.push(ways[end - 1]) }
  }

  var turns = 0
  for k in 1..settings.size {
    if settings[k] != settings[k - 1] { turns += 1 }
  }

  tally = tally_of(ways)
  expect tally.turns == turns
  expect tally.counts.toward_base == ways.count(way => way == :toward_base)
  expect tally.counts.toward_tips == ways.count(way => way == :toward_tips)
}
