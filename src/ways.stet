// Chooses the order that each row of the table gives: her way to that layer.
part promises

import ./calendar { watch_hours }
import ./flight { Flight, after_hour, after_order, after_watch }
import ./load { Item, Load }
import ./trim { Trim, climb_per_hour, metres_per_kg }
import ./weather { Layer, layer_at, layer_depth }

// Advice aims this far inside a layer, and above the ground.
const margin = 200

// How long a row gives her to get to its layer.
pub type RowWatches = Int where 1 <= it <= 2

pub type Way =
  | no_order
  | drop(Size)
  | only_just(Size, RowWatches)  // The least sand, perhaps none, that does without the margin.
  | lose(Size, RowWatches)       // More than the sand.
  | vent(Size)
  | underground
  | too_cold
  | out_of_reach

// A distant layer is more than one watch's climb or fall away.
fn watches_to(now: Flight, layer: Layer) -> RowWatches {
  above = layer.floor() + margin - now.height
  below = now.height - (layer.floor() + layer_depth - margin)
  if max(above, below) > climb_per_hour * watch_hours { 2 } else { 1 }
}

// How long the row says that its way takes.
pub fn watches_for(now: Flight, layer: Layer, way: Way) -> RowWatches {
  if way is :only_just(_, watches) | :lose(_, watches) { watches } else { watches_to(now, layer) }
}

// An order that would have her in the layer when she's had time to get there. It allows for the
// ground that she's over now. What she would drift onto is left to the row's mark.
pub fn way_to(now: Flight, layer: Layer) -> Way {
  claim if result is :vent(volume) { volume <= now.gas }
  claim if result is :drop(kg) { kg <= now.load.sand }

  // The sand is given up on only if no weight of it would do, nor just waiting.
  claim if result is :lose(_, _) | :out_of_reach {
    every less in 0..=now.load.sand { not would_do(now, less, layer) }
  }

  // "Only just" names the least sand, and says one watch just when that has her there after one.
  claim if result is :only_just(kg, watches) {
    kg <= now.load.sand
      and (watches == 1) == gets_there(now, kg, layer, 1)
      and every less in 0..kg { not would_do(now, less, layer) }
  }

  // Whenever the aim takes more than the sand, but some sand or none would do, it's "only just".
  claim if has_room_for_aim(now, layer) and not meets_aim(now, now.load.sand, layer) {
    every kg in 0..=now.load.sand {
      if would_do(now, kg, layer) { result is :only_just(_, _) }
    }
  }

  // The margin is never given up while some weight of sand would meet the aim and get her there.
  claim if result is :only_just(_, _) {
    every kg in 0..=now.load.sand {
      if meets_aim(now, kg, layer) { not gets_there(now, kg, layer, watches_to(now, layer)) }
    }
  }

  // A distant layer isn't out of reach if any loss that she can afford would end this watch there.
  claim if result is :out_of_reach and watches_to(now, layer) == 2 {
    every kg in 0..=expendable_kg(now.load) { not gets_there(now, kg, layer, 1) }
  }

  // A loss that ends just this watch in a distant layer is the least that would.
  claim if result is :lose(kg, 1) and watches_to(now, layer) == 2 {
    gets_there(now, kg, layer, 1) and every less in 0..kg { not gets_there(now, less, layer, 1) }
  }

  claim if now.ending is none and after_following(now, layer, result) returns some(end) {
    is_as_promised(now, layer, end)
  } by {
    a_trial_comes_true(now, layer, result)
  }

  lowest = max(layer.floor(), now.position.terrain().height) + margin
  highest = layer.floor() + layer_depth - margin
  if lowest > now.ceiling() { return :too_cold }
  if lowest > highest { return :underground }

  // Start from the cheapest order that would leave her balance well inside the layer. On the way
  // she may touch down before dawn, or lose gas at her ceiling, so each lighter one is tried too.
  watches = watches_to(now, layer)
  expected = now.trim().balance_height_after(watches * watch_hours)
  cheapest = max(lowest - expected, 0).ceil_div(metres_per_kg)
    - max(expected - highest, 0).ceil_div(metres_per_kg)
  sand = now.load.sand
  if least_lift(now, layer, watches, cheapest, sand) is some(lift) {
    return if lift > 0 { :drop(lift) } else if lift < 0 { :vent(-lift) } else { :no_order }
  }

  // The margin isn't worth a belonging, and nor is staying in the layer for a second watch.
  for kg in 0..=sand {
    if gets_there(now, kg, layer, 1) { return :only_just(kg, 1) }
    if watches == 2 and gets_there(now, kg, layer, 2) { return :only_just(kg, 2) }
  }

  most = expendable_kg(now.load)
  aimed_loss = max(min(cheapest, most), sand + 1)
  if least_lift(now, layer, watches, aimed_loss, most) is some(kg) { return :lose(kg, watches) }
  if watches == 2 and least_lift(now, layer, 1, sand + 1, most) is some(kg) { return :lose(kg, 1) }
  :out_of_reach
}

fn least_lift(now: Flight, layer: Layer, watches: RowWatches, least: Int, most: Int) -> Int? {
  for lift in least..=most {
    if gets_there(now, lift, layer, watches) { return lift }
  }

  none
}

// The advice never counts on the furs, since dropping them would lower her ceiling, or on the test
// balloons, which are kept when they'd show nothing new.
fn expendable_kg(load: Load) -> Int {
  load.sand + Item.all.sum(item => if item != :furs and load.has(item) { item.kg } else { 0 })
}

// `lift` is the kilograms that are dropped or, if it's negative, the cubic metres that are vented.
fn gets_there(now: Flight, lift: Int, layer: Layer, watches: RowWatches) -> Bool {
  ground = now.position.terrain().height
  ordered = Trim { ..now.trim(), gas: now.gas + min(lift, 0), kg: now.load.kg() - max(lift, 0) }
  first = ordered.try_watch()
  last = if watches == 2 { first.end.try_watch() } else { first }
  min(first.lowest, last.lowest) > ground and layer_at(last.end.height) == layer
}
