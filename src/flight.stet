// The balloon itself: what the crew can do to her, and what an hour of weather does.
import ./calendar { Hour, watch_hours }
import ./land { Position }
import ./load { Item, Load, is_no_more }
import ./shortage { Shortage }
import ./trim { Trim, is_valved, metres_per_kg, toward }
import ./weather { Weather, Wind, layer_at }

pub const gas_at_launch = 1145

type Gas = Int where 0 <= it <= gas_at_launch

pub type Ending = arrived | grounded | blown_away

pub type Flight {
  pub readonly weather: Weather,
  pub readonly hour: Hour = 0,
  pub readonly position: Position = land.launch_field,
  pub readonly height: Int,
  pub readonly gas: Gas = gas_at_launch,
  pub readonly total_lost_at_ceiling: Size = 0,
  pub readonly load: Load = Load.full(),
  pub readonly ending: Ending? = none,
}
  claim every method { has_gained_nothing(self, old self) }

pub spec fn has_gained_nothing(now: Flight, before: Flight) -> Bool {
  now.gas <= before.gas and is_no_more(now.load, before.load)
}

pub fn Flight.launch(weather: Weather) -> Flight {
  Flight { weather, height: (gas_at_launch - Load.full().kg()) * metres_per_kg }
}

// The height at which her lift would just carry her load. Below the ground, she can't stay up.
pub fn Flight.balance_height(self) -> Int {
  // It's the listed load that she carries: the lift to spare is within a metre's worth of this.
  claim 0
    <= @gas * (1000 + @weather.warmth(@hour))
      - 1000 * @load.entries().sum(entry => entry.kg)
      - 50 * result
    < 50

  @trim().balance_height()
}

pub fn Flight.trim(self) -> Trim {
  Trim {
    weather: @weather,
    hour: @hour,
    height: @height,
    gas: @gas,
    kg: @load.kg(),
    ceiling: @ceiling(),
  }
}

// The crew can't bear the air above this height.
pub fn Flight.ceiling(self) -> Int {
  if @load.has(:furs) { 4900 } else { 3500 }
}

pub type Order = drop_sand(Size) | jettison(Item) | vent(Size) | release_test_balloon

// An order takes no time. She answers it over the hours that follow.
pub fn Flight.obey(edit self, order: Order) {
  claim self == Flight { ..old self, gas: @gas, load: @load }
  claim if fails { self == old self }
  claim succeeds == match order {
    :drop_sand(kg) => kg <= old @load.sand
    :jettison(item) => (old @load).has(item)
    :vent(volume) => volume <= old @gas
    :release_test_balloon => old @load.test_balloons > 0
  }

  claim if succeeds {
    (old @gas - @gas, (old @load).kg() - @load.kg()) == match order {
      :drop_sand(kg) => (0, kg)
      :jettison(item) => (0, item.kg)
      :vent(volume) => (volume, 0)
      :release_test_balloon => (0, 1)
    }
  }

  // The weight that goes is the thing that was named, and not another that weighs the same.
  claim if succeeds {
    old @load.sand - @load.sand == (if order is :drop_sand(kg) { kg } else { 0 })
      and (@load.test_balloons < old @load.test_balloons) == (order is :release_test_balloon)
      and every item: Item {
        @load.has(item) == ((old @load).has(item) and order != :jettison(item))
      }
  }

  match order {
    :drop_sand(kg) => @load.drop_sand(kg)
    :jettison(item) => @load.jettison(item)
    :vent(volume) => @gas = Gas.of(@gas - volume) else fail Shortage.gas(@gas)
    :release_test_balloon => @load.release_test_balloon()
  }
}

// An order that's refused leaves her as she was.
pub fn after_order(flight: Flight, order: Order) -> Flight {
  var later = copy flight
  later.obey(order) catch _ { return flight }
  later
}

// Where she was at the end of an hour.
pub data Fix { hour: Hour, position: Position, height: Int }

pub fn Flight.fix(self) -> Fix { Fix { hour: @hour, position: @position, height: @height } }

// Returns her track, which is cut short if the flight ends.
pub fn Flight.fly_watch(edit self) -> List<Fix> {
  claim self == after_hour(after_hour(after_hour(after_hour(old self))))
  claim if old @ending is not none { self == old self }
  claim if old @ending is none { old @hour < @hour <= old @hour + 4 }
  claim if @ending is none {
    @hour == old @hour + 4 and @height > @position.terrain().height
  }

  // Wherever she drifts, she rises and sinks as her trim foretold, until the ground is in the way.
  claim if old @ending is none and (old self).trim().try_watch() returns trial {
    (if @ending is none { @trim() == trial.end })
      and if @ending == :grounded { @position.terrain().height >= trial.lowest }
  }

  claim is_accounted_for(old self, self)

  var track = List<Fix>()
  for _ in 0..watch_hours {
    if @ending is not none { break }
    @fly_hour()
    prove is_accounted_for(old self, self)
    track.push(@fix())
  }

  track
}

pub fn after_watch(flight: Flight) -> Flight {
  var later = copy flight
  _ = later.fly_watch()
  later
}

// All the gas that went is counted as lost at the ceiling, or else seeped away at an even hour.
pub spec fn is_accounted_for(before: Flight, now: Flight) -> Bool {
  lost = now.total_lost_at_ceiling - before.total_lost_at_ceiling
  seeped = min(now.hour / 2 - before.hour / 2, before.gas - lost)
  lost >= 0 and seeped >= 0 and now.gas == before.gas - lost - seeped
}

// A flight that has ended stays as it is.
pub fn after_hour(flight: Flight) -> Flight {
  var later = copy flight
  if later.ending is none { later.fly_hour() }
  later
}

pub fn Flight.fly_hour(edit self) {
  require @ending is none
  claim @hour == old @hour + 1 and @load == old @load and @weather == old @weather

  // She moves by exactly the wind at the height that she has reached, unless she has touched down.
  claim if @height > (old @position).terrain().height {
    Wind { east: @position.east - old @position.east, north: @position.north - old @position.north }
      == @weather.wind(old @hour, layer_at(@height))
  } else {
    @position == old @position and @ending == :grounded
  }

  // She heads for her balance height, by up to 600 m, and only the ground stops her.
  spec ground_below = (old @position).terrain().height
  claim @height == max(toward(@balance_height(), old @height), ground_below)

  // She never flies on through the ground.
  claim if @ending is none { @height > @position.terrain().height }

  // Once she has drifted, the flight ends only off the chart, on the coast or against a slope.
  claim if @height > ground_below {
    (@ending == :blown_away) == not @position.is_on_chart()
      and (@ending == :arrived) == (@position.terrain() == :far_coast)
      and if @ending == :grounded { @height <= @position.terrain().height }
  }

  // A cubic metre seeps away every second hour, and the only other loss is at the ceiling.
  spec unvalved = max(old @gas - (old @hour % 2), 0)
  spec limit = if (old @load).has(:furs) { 4900 } else { 3500 }
  claim is_valved(Trim { ..@trim(), height: old @height, gas: unvalved, ceiling: limit }, @gas)
  claim @total_lost_at_ceiling == old @total_lost_at_ceiling + unvalved - @gas

  // The crew is never carried above the ceiling. If the furs go while it's higher, it comes down.
  claim @height <= max(limit, old @height - 600)

  // Her trim alone foretells her height and gas, which lets the table of winds try an order.
  spec foretold = (old self).trim().after_hour()
  claim if @ending is none { @trim() == foretold }
  claim if @ending == :grounded { @position.terrain().height >= foretold.height }

  blowing_at = @hour
  earlier = @trim()
  later = earlier.after_hour()
  @total_lost_at_ceiling += earlier.gas - earlier.seepage() - later.gas
  @hour = later.hour
  @gas = later.gas
  ground = @position.terrain().height
  @height = max(later.height, ground)
  if @height == ground {
    @ending = :grounded
    return
  }

  drift = @weather.wind(blowing_at, layer_at(@height))
  @position = Position { east: @position.east + drift.east, north: @position.north + drift.north }
  @ending = ending_at(@position, @height)
}

fn ending_at(position: Position, height: Int) -> Ending? {
  if not position.is_on_chart() { return :blown_away }
  if position.terrain() is :far_coast { return :arrived }
  if height <= position.terrain().height { return :grounded }
  none
}
