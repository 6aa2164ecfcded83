// A flight, with what its crew has learned and written down.
import ./calendar { is_daylight }
import ./flight { Fix, Flight, Order, after_order, after_watch, has_gained_nothing }
import ./land { Position, Terrain }
import ./sights { Sight }
import ./weather { Layer, Weather, Wind, layer_at, spell }

pub type Discovery = region(Terrain) | sight(Sight)

// The flight between two watches, with what was lost and found on the way and the orders that were
// then given.
pub data LogEntry {
  flight: Flight,
  lost_at_ceiling: Size = 0,
  discoveries: List<Discovery> = [],
  orders: List<Order> = [],
}

pub type Expedition {
  pub readonly flight: Flight,
  pub readonly log: List<LogEntry>,
  pub readonly track: List<Position> = [land.launch_field],
  discoveries: List<Discovery> = [:region(:downs)],
  known_layers: Set<Layer> = Set(),  // Those that were seen or felt in this spell of weather.
}
  claim every method { has_gained_nothing(@flight, old @flight) }
  // Watches keep to the clock, so one always ends at 16:00, when the evening warning is due.
  claim if @flight.ending is none { @flight.hour % 4 == 0 }
  // The log accounts for all the gas, from each entry to the next and from the last until now.
  claim every at in 1..@log.size { accounts_for_gas(@log[at - 1], @log[at]) }
  claim @log.last() is some(latest)
    and latest.flight.hour == @flight.hour
    and latest.flight.total_lost_at_ceiling == @flight.total_lost_at_ceiling
    and gas_after_orders(latest) == @flight.gas

spec fn gas_after_orders(entry: LogEntry) -> Int {
  entry.flight.gas - entry.orders.sum(order => if order is :vent(volume) { volume } else { 0 })
}

// A cubic metre seeps away at each even hour, for as long as there's any.
spec fn accounts_for_gas(earlier: LogEntry, later: LogEntry) -> Bool {
  left = gas_after_orders(earlier) - later.lost_at_ceiling
  seeped = min(later.flight.hour / 2 - earlier.flight.hour / 2, left)
  later.lost_at_ceiling == later.flight.total_lost_at_ceiling - earlier.flight.total_lost_at_ceiling
    and seeped >= 0
    and later.flight.gas == left - seeped
}

pub fn Expedition.start(seed: u32) -> Expedition {
  launched = Flight.launch(Weather { seed })
  var expedition = Expedition { flight: launched, log: [LogEntry { flight: launched }] }
  expedition.look_around()
  expedition
}

pub fn Expedition.known_wind(self, layer: Layer) -> Wind? {
  if @known_layers.has(layer) { @flight.weather.wind(@flight.hour, layer) } else { none }
}

// The layers through which a test balloon could be followed from here.
fn Expedition.layers_in_view(self) -> List<Layer> {
  above = Layer.all.filter(layer => layer.floor() > @flight.height)
  if @flight.load.has(:theodolite) { above } else { copy above.first_items(1) }
}

pub fn Expedition.has_more_to_learn(self) -> Bool {
  @layers_in_view().any(layer => not @known_layers.has(layer))
}

pub fn Expedition.obey(edit self, order: Order) {
  claim @flight == after_order(old @flight, order)
  claim if fails { identical(self, old self) }

  @flight.obey(order)
  @log[@log.size - 1].orders.push(order)
  if order is :release_test_balloon { @known_layers.extend(@layers_in_view()) }
}

pub fn Expedition.fly_watch(edit self) {
  // The watch that's really flown is the one that the warnings reckon with.
  claim @flight == after_watch(old @flight)
  claim @log.size == old @log.size + 1

  var later = copy @flight
  found_before = @discoveries.size
  for fix in later.fly_watch() {
    @track.push(fix.position)
    _ = @known_layers.add(layer_at(fix.height))
    @discover(fix)
  }

  if spell(later.hour) != spell(@flight.hour) { @known_layers = Set() }
  lost_at_ceiling = later.total_lost_at_ceiling - @flight.total_lost_at_ceiling
  @log.push(LogEntry { flight: later, lost_at_ceiling, discoveries: @discoveries[found_before..] })
  @flight = later
  @look_around()
}

fn Expedition.discover(edit self, fix: Fix) {
  @discoveries.push_unique(:region(fix.position.terrain()))
  for sight in Sight.all {
    if sight.is_visible_from(fix) { @discoveries.push_unique(:sight(sight)) }
  }
}

pub fn Expedition.has_seen(self, sight: Sight) -> Bool { @discoveries.has(:sight(sight)) }

// What was found during the last watch.
pub fn Expedition.news(self) -> [Discovery] { @log[@log.size - 1].discoveries }

// The gas that the crew had to vent during the last watch.
pub fn Expedition.lost_at_ceiling(self) -> Size { @log[@log.size - 1].lost_at_ceiling }

// The crew feels the wind that it's in. By day, smoke and shadows show the one along the ground.
fn Expedition.look_around(edit self) {
  _ = @known_layers.add(layer_at(@flight.height))
  if is_daylight(@flight.hour) {
    _ = @known_layers.add(layer_at(@flight.position.terrain().height))
  }
}
