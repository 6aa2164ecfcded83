// Whole games by a fickle crew, which give other tests situations that a player could really meet:
// at any hour, over any ground, with or without the furs, and with the sand running out.
import random
import ./expedition { Expedition }
import ./flight { Flight, Order }
import ./load { Item }
import ./lookout
import ./ways
import ./weather { Layer }
import ./land

// The expedition each time that the crew could give an order, and then once it has ended.
pub fn ramble(seed: u32) -> List<Expedition> {
  var rng = random.new(seed), expedition = Expedition.start(seed), moments = List<Expedition>()
  while expedition.flight.ending is none {
    moments.push(expedition)
    if whim(expedition.flight, edit rng) is some(order) {
      expedition.obey(order) catch _ {}  // It may ask for what isn't aboard.
      moments.push(expedition)
    }

    if lookout.sand_needed(expedition.flight) is some(kg) and kg > 0 {
      expedition.obey(:drop_sand(kg))
    }

    expedition.fly_watch()
  }

  moments + [expedition]
}

// The same, without the end.
pub fn moments_aloft(seed: u32) -> List<Expedition> {
  ramble(seed).filter(moment => moment.flight.ending is none)
}

fn whim(now: Flight, edit rng: random.Rng) -> Order? {
  match rng.below(16) {
    0 => :jettison(:furs)
    1 => :jettison(Item.all[rng.below(Item.all.size)])
    2 => :drop_sand(1 + rng.below(90))
    3 => :vent(1 + rng.below(60))
    4 | 5 => :release_test_balloon
    6..=11 => steer_east(now)
    else => none
  }
}

// This peeks at the winds, so that some games get as far as the mountains and the coast.
fn steer_east(now: Flight) -> Order? {
  best = Layer.all.max_by(layer => now.weather.wind(now.hour, layer).east)
  match ways.way_to(now, try best) {
    :drop(kg, _) | :only_just(kg, _) | :lose(kg, _) if kg > 0 => :drop_sand(kg)
    :vent(volume, _) => :vent(volume)
    else => none
  }
}

// Tests try these every time, as well as some generated ones.
pub const usual_seeds: List<u32> = List.filled_by(60, seed => u32(seed))

test "the usual rambles meet every kind of ground, warning and ending" {
  flights = usual_seeds.flat_map(ramble).map(moment => moment.flight)
  aloft = flights.filter(flight => flight.ending is none)
  for terrain in land.Terrain.all {
    expect flights.any(flight => flight.position.terrain() == terrain)
  }

  for cause in lookout.Cause.all {
    expect aloft.any(flight => lookout.warning(flight)?.cause == cause)
  }

  for ending in flight.Ending.all { expect flights.any(end => end.ending == ending) }
  expect aloft.any(now => not now.load.has(:furs) and now.height > 3400)
  expect aloft.any(now => now.height > 4800)
  expect aloft.any(now => now.load.sand < 10)
  expect aloft.any(now => now.hour > 4 * 24)
}
