// How she rises and sinks, leaving aside the wind and the ground.
//
// A cubic metre of gas lifts a kilogram, or a little more when it's warm. She floats 20 m higher
// for each kilogram of lift to spare, and takes time to get there.
import ./calendar { Hour, watch_hours }
import ./weather { Weather }

pub const metres_per_kg = 20
pub const climb_per_hour = 600

const grams_per_metre = 1000 / metres_per_kg

// All that her height depends on. Changing one spends nothing, so it suits asking "what if".
pub data Trim { weather: Weather, hour: Hour, height: Int, gas: Size, kg: Size, ceiling: Size }

// The height at which her lift would just carry her load.
pub fn Trim.balance_height(self) -> Int {
  (@gas * (1000 + @weather.warmth(@hour)) - 1000 * @kg).floor_div(grams_per_metre)
}

// Where the sun and the seepage will have moved her balance by then.
pub fn Trim.balance_height_after(self, hours: Size) -> Int {
  var later = copy self
  for _ in 0..hours { later.pass_hour() }
  later.balance_height()
}

pub fn Trim.after_hour(self) -> Trim {
  var later = copy self
  later.pass_hour()
  later.gas = later.gas_after_valving()
  later.height = later.next_height()
  later
}

// Her trim at the end of a watch, and the least height at which she ends any of its hours.
pub data Trial { end: Trim, lowest: Int }

pub fn Trim.try_watch(self) -> Trial {
  var end = @after_hour(), lowest = end.height
  for _ in 1..watch_hours {
    end = end.after_hour()
    lowest = min(lowest, end.height)
  }

  Trial { end, lowest }
}

// The sun moves on, and some gas seeps away.
fn Trim.pass_hour(edit self) {
  @gas -= @seepage()
  @hour += 1
}

// The gas that will seep away in the coming hour.
pub fn Trim.seepage(self) -> Size { min(@hour % 2, @gas) }

fn Trim.next_height(self) -> Int {
  @balance_height().clamp(@height - climb_per_hour, @height + climb_per_hour)
}

// Where an hour's climb or fall leaves her.
pub spec fn toward(balance: Int, height: Int) -> Int {
  min(max(balance, height - 600), height + 600)
}

// The lift that she would have to spare with this much gas.
spec fn spare_grams(trim: Trim, gas: Int) -> Int {
  gas * (1000 + trim.weather.warmth(trim.hour)) - 1000 * trim.kg
}

// No gas goes unless the hour would take her above her ceiling, and then it's the least that brings
// her balance down to it.
pub spec fn is_valved(before: Trim, kept: Int) -> Bool {
  if toward(before.balance_height(), before.height) <= before.ceiling { return kept == before.gas }

  kept <= before.gas
    and spare_grams(before, kept) <= 50 * before.ceiling
    and (kept == before.gas or spare_grams(before, kept + 1) > 50 * before.ceiling)
}

// The crew lets out whatever gas would lift them past their ceiling.
fn Trim.gas_after_valving(self) -> Size {
  claim is_valved(self, result)

  if @next_height() <= @ceiling { return @gas }

  bearable = (@ceiling * grams_per_metre + 1000 * @kg) / (1000 + @weather.warmth(@hour))
  min(@gas, bearable)
}
