// A flight, with what its crew has learned and written down.
import ./flight { Flight, Order, has_gained_nothing }
import ./weather { Weather }

pub type Expedition { pub readonly flight: Flight }
  claim every method { has_gained_nothing(@flight, old @flight) }

pub fn Expedition.start(seed: u32) -> Expedition {
  Expedition { flight: Flight.launch(Weather { seed }) }
}

pub fn Expedition.obey(edit self, order: Order) {
  claim if fails { @flight == old @flight }

  @flight.obey(order)
}

pub fn Expedition.fly_watch(edit self) { @flight.fly_watch() }
