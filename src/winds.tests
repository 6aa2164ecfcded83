import ./weather { Weather }

expect describe(Wind { east: 30, north: 0 }) == "E   30 km/h"
expect describe(Wind { east: 0, north: -9 }) == "S    9 km/h"
expect describe(Wind { east: -12, north: 5 }) == "WNW 13 km/h"
expect describe(Wind { east: -1, north: 20 }) == "N   20 km/h"

type Watches = Int where 0 <= it <= 6

test "the advised order ends the watch in that layer" (seed: u32, watches: Watches, layer: Layer) {
  var now = Flight.launch(Weather { seed })
  now.obey(:drop_sand(80))
  for _ in 0..watches { _ = now.fly_watch() }
  match way_to(now, layer) {
    :no_order => {}
    :drop(kg) => now.obey(:drop_sand(kg))
    :vent(volume) => now.obey(:vent(volume))
    :underground | :too_cold => panic("the west is low, and the furs are aboard")
  }

  for _ in 0..watches_to(now, layer) { _ = now.fly_watch() }
  if now.ending == :blown_away { return }
  expect layer_at(now.height) == layer
}

test "a layer that's more than a watch away is marked" {
  now = Flight.launch(Weather { seed: 0 })
  expect describe_way(now, :top).ends_with("(takes two watches)")
  expect not describe_way(now, :high).contains("(")
}

test "the top layer is out of reach without furs" {
  var now = Flight.launch(Weather { seed: 1 })
  now.obey(:jettison(:furs))
  expect way_to(now, :top) == :too_cold
  expect way_to(now, :high) is :drop(_)
}
