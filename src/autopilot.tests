// Pilots that play whole games, to show that the crossing rewards steering. They go only by what a
// player is shown: the known winds, the table's advice, the warnings and the map.
import ./expedition { Expedition }
import ./land
import ./load { Item }
import ./lookout
import ./ways
import ./weather { Layer }

const sacrifices: List<Item> = [:anchor, :stove, :gramophone, :mail, :theodolite, :picnic]

fn lighten(edit expedition: Expedition, kg: Int) {
  target = expedition.flight.load.kg() - kg
  for item in sacrifices {
    load = expedition.flight.load
    if load.kg() - load.sand > target and load.has(item) { expedition.obey(:jettison(item)) }
  }

  sand = min(expedition.flight.load.kg() - target, expedition.flight.load.sand)
  if sand > 0 { expedition.obey(:drop_sand(sand)) }
}

fn heed_warning(edit expedition: Expedition) {
  if lookout.warning(expedition.flight)?.cause == :edge_of_chart { return }
  if lookout.sand_needed(expedition.flight) is some(kg) { return lighten(edit expedition, kg) }

  for item in sacrifices {
    if expedition.flight.load.has(item) and lookout.warning(expedition.flight) is not none {
      expedition.obey(:jettison(item))
    }
  }
}

// Progress toward the port's latitude and the coast, less the cost of getting into the layer.
fn merit(expedition: Expedition, layer: Layer) -> Int {
  now = expedition.flight
  wind = expedition.known_wind(layer) else return Int.min_value()
  cost = match ways.way_to(now, layer) {
    :no_order(_) => 0
    :drop(kg, _) | :lose(kg, _) if kg < now.load.droppable_kg() - 30 => kg
    :only_just(kg, _) => kg
    :vent(volume, _) => volume
    else => return Int.min_value()
  }

  off_course = now.position.north + 12 * wind.north - land.port_aurel.north
  12 * wind.east - off_course * off_course / 500 - 2 * cost
}

fn steer(edit expedition: Expedition) {
  if weather.is_turning(expedition.flight.hour) { return }
  if expedition.has_more_to_learn() and expedition.flight.load.test_balloons > 0 {
    expedition.obey(:release_test_balloon)
  }

  best = Layer.all.max_by(layer => merit(expedition, layer)) else panic("there are layers")
  match ways.way_to(expedition.flight, best) {
    :drop(kg, _) | :only_just(kg, _) | :lose(kg, _) => lighten(edit expedition, kg)
    :vent(volume, _) => expedition.obey(:vent(volume))
    else => {}
  }
}

type Pilot = asleep | wary | skilled

fn play(pilot: Pilot, seed: u32) -> Expedition {
  var expedition = Expedition.start(seed)
  while expedition.flight.ending is none {
    if pilot is :skilled { steer(edit expedition) }
    if pilot is not :asleep { heed_warning(edit expedition) }
    expedition.fly_watch()
  }

  expedition
}

fn crossings(pilot: Pilot) -> List<Expedition> {
  games = List.filled_by(100, seed => play(pilot, u32(seed)))
  games.filter(game => game.flight.ending == :arrived)
}

test "a crew that never gives an order never gets across" { expect crossings(:asleep).is_empty() }

test "a crew that only heeds the warnings seldom gets across" { expect crossings(:wary).size <= 20 }

test "a crew that steers usually gets across, and sometimes without the picnic basket" {
  won = crossings(:skilled)
  expect won.size >= 65
  expect 5 <= won.count(game => not game.flight.load.has(:picnic)) <= won.size / 2
}
