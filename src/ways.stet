// Chooses the order that each row of the table gives: her way to that layer. What's proved of that
// choice is in promises.stet.
part promises

import ./calendar { watch_hours }
import ./flight { Flight, after_hour, after_order, after_watch }
import ./load { Item, Load }
import ./trim { Trim, climb_per_hour, metres_per_kg }
import ./weather { Layer, layer_at, layer_depth }

// Advice aims this far inside a layer, and above the ground.
const margin = 200

// How long a row gives her to get to its layer.
pub type RowWatches = Int where 1 <= it <= 2

// What a row says to do, and after how many watches that has her in the layer.
pub type Way =
  | no_order(RowWatches)
  | drop(Size, RowWatches)
  | vent(Size, RowWatches)
  | only_just(Size, RowWatches)  // The least sand, perhaps none, that does without the margin.
  | lose(Size, RowWatches)       // More than the sand.
  | underground
  | too_cold
  | out_of_reach

// Which watches count for getting to a layer. An aimed order or a loss should have her there after
// so many `watches`. Sand that only just does may have her there at `any_end` of a watch, and a
// loss falls back on an `early_end` before the layer is called out of reach.
table Distance | watches: RowWatches | any_end: [RowWatches] | early_end: [RowWatches] {
  near         | 1                   | [1]                   | []
  distant      | 2                   | [1, 2]                | [1]
}

// A distant layer is more than one watch's climb or fall away.
fn distance_to(now: Flight, layer: Layer) -> Distance {
  above = layer.floor() + margin - now.height
  below = now.height - (layer.floor() + layer_depth - margin)
  if max(above, below) > climb_per_hour * watch_hours { :distant } else { :near }
}

// An order that would have her in the layer when she's had time to get there. It allows for the
// ground that she's over now. What she would drift onto is left to the row's mark.
pub fn way_to(now: Flight, layer: Layer) -> Way {
  lowest = max(layer.floor(), now.position.terrain().height) + margin
  highest = layer.floor() + layer_depth - margin
  if lowest > now.ceiling() { return :too_cold }
  if lowest > highest { return :underground }

  // The aim is the cheapest lift that would leave her balance well inside the layer. A lift is the
  // kilograms that are dropped or, if it's negative, the cubic metres that are vented.
  distance = distance_to(now, layer)
  expected = now.trim().balance_height_after(distance.watches * watch_hours)
  aimed_lift = max(lowest - expected, 0).ceil_div(metres_per_kg)
    - max(expected - highest, 0).ceil_div(metres_per_kg)

  aimed_way(now, layer, distance, aimed_lift)
    else way_only_just(now, layer, distance)
    else way_beyond_sand(now, layer, distance, aimed_lift)
    else :out_of_reach
}

// On the way she may touch down before dawn, or lose gas at her ceiling, so each lift above the
// aimed one is tried too.
fn aimed_way(now: Flight, layer: Layer, distance: Distance, aimed_lift: Int) -> Way? {
  (lift, watches) = try least_lift(now, layer, [distance.watches], aimed_lift, now.load.sand)
  if lift > 0 { return :drop(lift, watches) }
  if lift < 0 { :vent(-lift, watches) } else { :no_order(watches) }
}

// The margin isn't worth a belonging, and nor is staying in the layer for a second watch.
fn way_only_just(now: Flight, layer: Layer, distance: Distance) -> Way? {
  (kg, watches) = try least_lift(now, layer, distance.any_end, 0, now.load.sand)
  :only_just(kg, watches)
}

fn way_beyond_sand(now: Flight, layer: Layer, distance: Distance, aimed_lift: Int) -> Way? {
  least = now.load.sand + 1
  most = expendable_kg(now.load)

  // The search starts at the aim, but within those bounds. If the aim is beyond `most`, losing all
  // that she can spare may still scrape her in. If it's below `least`, the sand has already failed.
  aimed_loss = max(min(aimed_lift, most), least)
  (kg, watches) = try (least_lift(now, layer, [distance.watches], aimed_loss, most)
    else least_lift(now, layer, distance.early_end, least, most))
  :lose(kg, watches)
}

// The least lift in the range that has her in the layer at the end of one of these watches, and the
// first of them at which it does.
fn least_lift(
  now: Flight,
  layer: Layer,
  ends: [RowWatches],
  least: Int,
  most: Int,
) -> (Int, RowWatches)? {
  for lift in least..=most {
    for watches in ends {
      if gets_there(now, lift, layer, watches) { return (lift, watches) }
    }
  }

  none
}

// The advice never counts on the furs, since dropping them would lower her ceiling, or on the test
// balloons, which are kept when they'd show nothing new.
fn expendable_kg(load: Load) -> Int {
  load.sand + Item.all.sum(item => if item != :furs and load.has(item) { item.kg } else { 0 })
}

// Tries the lift on her trim, which has to end in the layer and stay above the ground on the way.
fn gets_there(now: Flight, lift: Int, layer: Layer, watches: RowWatches) -> Bool {
  ground = now.position.terrain().height
  trim = now.trim()
  ordered = Trim { ..trim, gas: trim.gas + min(lift, 0), kg: trim.kg - max(lift, 0) }
  first = ordered.try_watch()
  last = if watches == 2 { first.end.try_watch() } else { first }
  min(first.lowest, last.lowest) > ground and layer_at(last.end.height) == layer
}
