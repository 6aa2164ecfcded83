expect [0, 999, 1000, 2999, 3000, 4999].map(layer_at)
  == [:ground, :ground, :low, :middle, :high, :top]

test "every spell has a way east, a way north and a way south" (seed: u32, spell_number: u8) {
  winds = Layer.all.map(layer => Weather { seed }.wind(Int(spell_number) * 28, layer))
  expect winds.any(wind => wind.east >= 15 and wind.north.abs() <= 5)
  expect winds.any(wind => wind.east >= 9 and wind.north >= 9)
  expect winds.any(wind => wind.east >= 9 and wind.north <= -9)
  expect winds.any(wind => wind.east < 0)
}

test "a wind changes only while the weather is turning" (seed: u32, hour: u16, layer: Layer) {
  weather = Weather { seed }
  next: Int = Int(hour) + 1
  if not is_turning(hour) and not is_turning(next) {
    expect weather.wind(hour, layer) == weather.wind(next, layer)
  }
}

test "the afternoon swells the gas and the night shrinks it" (seed: u32, day: u8) {
  weather = Weather { seed }
  morning = Int(day) * 24
  expect weather.warmth(morning) == 0
  expect 10 <= weather.warmth(morning + 6) <= 25
  expect -25 <= weather.warmth(morning + 20) <= -10
}
