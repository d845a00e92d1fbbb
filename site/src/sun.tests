test "the beam crosses the floor from left to right" {
  places = [vec2(-50, 70), vec2(0, 70), vec2(50, 70)]
  (clock, lit) = each((17, 0), (40, 1), (63, 2))
  beam = Sun { clock: F32(clock) }.beam()
  for k, place in places {
    expect beam.light_at(place) == (if k == lit { 1 } else { 0 })
  }
}

test "nothing is lit at night" (x: i8, y: u8) {
  sun = Sun { clock: F32(each(80, 94, 107)) }
  expect not sun.is_up() and sun.beam().light_at(vec2(F32(x), F32(y))) == 0
}

test "the sun rises again after the night" {
  expect Sun { clock: 100 }.after(10) == Sun { clock: 2 }
}

test "the sun can be aimed anywhere, and never sets because of it" (x: i8, y: i8) {
  expect Sun.shining_on(vec2(F32(x), F32(y))).beam().strength == 1
}
