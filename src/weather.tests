expect [0, 999, 1000, 2999, 3000, 4999].map(layer_at)
  == [:ground, :ground, :low, :middle, :high, :top]

test "every spell has a way east, a way north and a way south" (seed: u32, spell_number: u8) {
  winds = Layer.all.map(layer => Weather { seed }.wind(Int(spell_number) * 28, layer))
  expect winds.any(wind => wind.east >= 15 and wind.north.abs() <= 5)
  expect winds.any(wind => wind.east >= 9 and wind.north >= 9)
  expect winds.any(wind => wind.east >= 9 and wind.north <= -9)
  expect winds.any(wind => wind.east < 0)
}

test "a wind changes only while the weather is turning" (seed: u32, hour: u16, layer: Layer) {
  weather = Weather { seed }
  next: Int = Int(hour) + 1
  if not is_turning(hour) and not is_turning(next) {
    expect weather.wind(hour, layer) == weather.wind(next, layer)
  }
}

test "the afternoon swells the gas and the night shrinks it" (seed: u32, day: u8) {
  weather = Weather { seed }
  morning = Int(day) * 24
  expect weather.warmth(morning) == 0
  expect 10 <= weather.warmth(morning + 6) <= 25
  expect -25 <= weather.warmth(morning + 20) <= -10
}

test "the sky changes only at 08:00" (seed: u32, hour: u16) {
  weather = Weather { seed }
  expect weather.sky(hour) == weather.sky(hour - hour % 24)
}

test "a clear sky swells and shrinks the gas most, and an overcast one least" (seed: u32) {
  weather = Weather { seed }
  swing = match weather.sky(0) {
    :clear => 25
    :hazy => 17
    :overcast => 10
  }

  day = List.filled_by(24, hour => weather.warmth(hour))
  expect (day.min(), day.max()) == (some(-swing), some(swing))
}

test "the winds hold for six watches, and in the seventh go from the old to the new" (
  seed: u32,
  spell_number: u8,
  layer: Layer,
) {
  winds = List.filled_by(29, hour => Weather { seed }.wind(Int(spell_number) * 28 + hour, layer))
  expect winds[..24].all(wind => wind == winds[0])
  for part in [winds.map(wind => wind.east), winds.map(wind => wind.north)] {
    expect part.is_sorted() or part.reversed().is_sorted()
  }
}

test "even while the winds turn, some layer carries her toward the east" (seed: u32, number: u8) {
  for hour in 24..28 {
    expect Layer.all.any(layer => Weather { seed }.wind(Int(number) * 28 + hour, layer).east > 0)
  }
}
