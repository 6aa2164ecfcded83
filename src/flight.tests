import ./weather { Layer }

fn launched() -> Flight { Flight.launch(Weather { seed: 1 }) }

// A flight in balance at about this height, once the orders have been given.
pub fn floating(
  seed: u32,
  position: Position,
  height: Int,
  hour: Hour = 0,
  orders: [Order] = [],
) -> Flight {
  var flight = Flight { ..Flight.launch(Weather { seed }), hour, position, height }
  for order in orders { flight.obey(order) }
  spare = (flight.balance_height() - height) / 20
  flight.obey(if spare > 0 { :vent(spare) } else { :drop_sand(-spare) })
  flight
}

expect launched().height == 860 and launched().balance_height() == 860

test "a kilogram is worth twenty metres, and so is a cubic metre" {
  var flight = launched()
  flight.obey(:drop_sand(10))
  expect flight.balance_height() == 1060
  flight.obey(:vent(15))
  expect flight.balance_height() == 760
  expect flight.height == 860
}

test "a climb takes hours, and each drifts with the layer that she's passing" (seed: u32) {
  weather = Weather { seed }
  var flight = Flight.launch(weather)
  flight.obey(:drop_sand(150))
  _ = flight.fly_watch()
  expect flight.height == 860 + 4 * 600

  winds = [Layer.low, :middle, :middle, :high].map(layer => weather.wind(0, layer))
  expect flight.position.east == 175 + winds.sum(wind => wind.east)
  expect flight.position.north == 600 + winds.sum(wind => wind.north)
}

test "left alone she rises by day, sinks by night and seeps" (seed: u32) {
  var flight = floating(seed, Position { east: 1000, north: 600 }, 1500)
  _ = flight.fly_watch()
  expect flight.height > 1600
  for _ in 0..4 { _ = flight.fly_watch() }
  expect flight.height < 1100
  expect flight.gas == gas_at_launch - 10
}

test "the crew valves off gas at the ceiling, which is lower without furs" {
  (has_furs, ceiling) = each((true, 4900), (false, 3500))
  var flight = floating(1, Position { east: 1000, north: 600 }, 3400)
  flight.obey(:drop_sand(150))
  if not has_furs { flight.obey(:jettison(:furs)) }
  _ = flight.fly_watch()
  expect ceiling - 40 <= flight.height <= ceiling
  expect flight.gas < gas_at_launch - 50
}

test "with no gas she comes down" {
  var flight = launched()
  expect flight.obey(:vent(gas_at_launch + 1)) fails Shortage.gas(1145)
  flight.obey(:vent(gas_at_launch))
  _ = flight.fly_watch()
  expect (flight.ending, flight.hour, flight.height) == (some(:grounded), 2, 100)
}

test "a flight ends on the far coast, against high ground or off the chart" {
  peak = Position { east: 1925, north: 600 }
  expect ending_at(peak, 3200) == :grounded
  expect ending_at(peak, 3201) is none
  expect ending_at(land.port_aurel, 4000) == :arrived
  expect ending_at(Position { east: 500, north: 1200 }, 4000) == :blown_away
}
