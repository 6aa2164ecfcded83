// The table of winds: what the crew knows of each layer, and what it would cost to go there.
import unicode
import ./calendar { Hour, clock_text, watch_hours }
import ./expedition { Expedition }
import ./flight { Flight, after_hour, after_order, after_watch }
import ./load { Item, Load }
import ./lookout
import ./trim { Trim, climb_per_hour, metres_per_kg }
import ./weather { Layer, Wind, layer_at, layer_depth }
import ./words { layer_heights }

// Advice aims this far inside a layer, and above the ground.
const margin = 200

const compass_points: List<Text> = [
  "N", "NNE", "NE", "ENE", "E", "ESE", "SE", "SSE", "S", "SSW", "SW", "WSW", "W", "WNW", "NW",
  "NNW",
]

// How long a row gives her to get to its layer.
pub type RowWatches = Int where 1 <= it <= 2

pub type Way =
  | no_order
  | drop(Size)
  | only_just(Size, RowWatches)  // The least sand, perhaps none, that does without the margin.
  | lose(Size, RowWatches)       // More than the sand.
  | vent(Size)
  | underground
  | too_cold
  | out_of_reach

// What a row's order may be marked with. The lines that explain them are printed in this order.
table Danger | word: Str | fate: Str {
  down       | "DOWN"    | "meet the ground"
  off        | "OFF"     | "leave the chart"
}

data Mark { danger: Danger, hour: Hour }

// A distant layer is more than one watch's climb or fall away.
fn watches_to(now: Flight, layer: Layer) -> RowWatches {
  above = layer.floor() + margin - now.height
  below = now.height - (layer.floor() + layer_depth - margin)
  if max(above, below) > climb_per_hour * watch_hours { 2 } else { 1 }
}

// How long the row says that its way takes.
fn watches_for(now: Flight, layer: Layer, way: Way) -> RowWatches {
  if way is :only_just(_, watches) | :lose(_, watches) { watches } else { watches_to(now, layer) }
}

// An order that would have her in the layer when she's had time to get there. It allows for the
// ground that she's over now. What she would drift onto is left to `mark_for`.
pub fn way_to(now: Flight, layer: Layer) -> Way {
  claim if result is :vent(volume) { volume <= now.gas }
  claim if result is :drop(kg) { kg <= now.load.sand }

  // The sand is given up on only if no weight of it would do, nor just waiting.
  claim if result is :lose(_, _) | :out_of_reach {
    every less in 0..=now.load.sand { not would_do(now, less, layer) }
  }

  // "Only just" names the least sand, and says one watch just when that has her there after one.
  claim if result is :only_just(kg, watches) {
    kg <= now.load.sand
      and (watches == 1) == gets_there(now, kg, layer, 1)
      and every less in 0..kg { not would_do(now, less, layer) }
  }

  // Whenever the aim takes more than the sand, but some sand or none would do, it's "only just".
  claim if has_room_for_aim(now, layer) and not meets_aim(now, now.load.sand, layer) {
    every kg in 0..=now.load.sand {
      if would_do(now, kg, layer) { result is :only_just(_, _) }
    }
  }

  // The margin is never given up while some weight of sand would meet the aim and get her there.
  claim if result is :only_just(_, _) {
    every kg in 0..=now.load.sand {
      if meets_aim(now, kg, layer) { not gets_there(now, kg, layer, watches_to(now, layer)) }
    }
  }

  // A distant layer isn't out of reach if any loss that she can afford would end this watch there.
  claim if result is :out_of_reach and watches_to(now, layer) == 2 {
    every kg in 0..=expendable_kg(now.load) { not gets_there(now, kg, layer, 1) }
  }

  // A loss that ends just this watch in a distant layer is the least that would.
  claim if result is :lose(kg, 1) and watches_to(now, layer) == 2 {
    gets_there(now, kg, layer, 1) and every less in 0..kg { not gets_there(now, less, layer, 1) }
  }

  claim if now.ending is none and after_following(now, layer, result) returns some(end) {
    is_as_promised(now, layer, end)
  } by {
    a_trial_comes_true(now, layer, result)
  }

  lowest = max(layer.floor(), now.position.terrain().height) + margin
  highest = layer.floor() + layer_depth - margin
  if lowest > now.ceiling() { return :too_cold }
  if lowest > highest { return :underground }

  // Start from the cheapest order that would leave her balance well inside the layer. On the way
  // she may touch down before dawn, or lose gas at her ceiling, so each lighter one is tried too.
  watches = watches_to(now, layer)
  expected = now.trim().balance_height_after(watches * watch_hours)
  cheapest = max(lowest - expected, 0).ceil_div(metres_per_kg)
    - max(expected - highest, 0).ceil_div(metres_per_kg)
  sand = now.load.sand
  if least_lift(now, layer, watches, cheapest, sand) is some(lift) {
    return if lift > 0 { :drop(lift) } else if lift < 0 { :vent(-lift) } else { :no_order }
  }

  // The margin isn't worth a belonging, and nor is staying in the layer for a second watch.
  for kg in 0..=sand {
    if gets_there(now, kg, layer, 1) { return :only_just(kg, 1) }
    if watches == 2 and gets_there(now, kg, layer, 2) { return :only_just(kg, 2) }
  }

  most = expendable_kg(now.load)
  aimed_loss = max(min(cheapest, most), sand + 1)
  if least_lift(now, layer, watches, aimed_loss, most) is some(kg) { return :lose(kg, watches) }
  if watches == 2 and least_lift(now, layer, 1, sand + 1, most) is some(kg) { return :lose(kg, 1) }
  :out_of_reach
}

// Doing as a row says has her in the layer, unless the flight ends first. If she comes down, it's
// on higher ground than what's below her now.
spec fn is_as_promised(now: Flight, layer: Layer, end: Flight) -> Bool {
  (if end.ending is none { layer_at(end.height) == layer })
    and if end.ending == :grounded {
      end.position.terrain().height > now.position.terrain().height
    }
}

// For a distant layer, the end of either watch counts.
spec fn would_do(now: Flight, kg: Int, layer: Layer) -> Bool {
  gets_there(now, kg, layer, 1) or gets_there(now, kg, layer, watches_to(now, layer))
}

// The table aims 200 m inside the layer, and as far above the ground.
spec fn aimed_height(now: Flight, layer: Layer) -> Int {
  max(1000 * Int(layer), now.position.terrain().height) + 200
}

spec fn has_room_for_aim(now: Flight, layer: Layer) -> Bool {
  aimed_height(now, layer) <= min(1000 * Int(layer) + 800, now.ceiling())
}

// Whether dropping this much would leave her balance that high when she's had time to get there.
spec fn meets_aim(now: Flight, kg: Int, layer: Layer) -> Bool {
  now.trim().balance_height_after(4 * watches_to(now, layer)) + 20 * kg >= aimed_height(now, layer)
}

fn least_lift(now: Flight, layer: Layer, watches: RowWatches, least: Int, most: Int) -> Int? {
  for lift in least..=most {
    if gets_there(now, lift, layer, watches) { return lift }
  }

  none
}

// The advice never counts on the furs, since dropping them would lower her ceiling, or on the test
// balloons, which are kept when they'd show nothing new.
fn expendable_kg(load: Load) -> Int {
  load.sand + Item.all.sum(item => if item != :furs and load.has(item) { item.kg } else { 0 })
}

// `lift` is the kilograms that are dropped or, if it's negative, the cubic metres that are vented.
fn gets_there(now: Flight, lift: Int, layer: Layer, watches: RowWatches) -> Bool {
  ground = now.position.terrain().height
  ordered = Trim { ..now.trim(), gas: now.gas + min(lift, 0), kg: now.load.kg() - max(lift, 0) }
  first = ordered.try_watch()
  last = if watches == 2 { first.end.try_watch() } else { first }
  min(first.lowest, last.lowest) > ground and layer_at(last.end.height) == layer
}

// An order that passes the trial does as well in the real flight.
proof fn a_trial_comes_true(now: Flight, layer: Layer, way: Way) {
  spec watches = watches_for(now, layer, way)

  require now.ending is none and match way {
    :no_order => gets_there(now, 0, layer, watches)
    :drop(kg) | :only_just(kg, _) => kg <= now.load.sand and gets_there(now, kg, layer, watches)
    :vent(volume) => volume <= now.gas and gets_there(now, -volume, layer, watches)
    else => true
  }

  claim if after_following(now, layer, way) returns some(end) { is_as_promised(now, layer, end) }
}

// A weight of sand that the trial turns down wouldn't have done in the real flight either.
pub proof fn no_sand_is_overlooked(now: Flight, kg: Size, layer: Layer, watches: RowWatches) {
  require now.ending is none and kg <= now.load.sand and not gets_there(now, kg, layer, watches)

  spec ground = now.position.terrain().height
  claim if after_order(now, :drop_sand(kg)) returns ordered
      and after_clearing(ordered, ground) returns some(first)
      and (if watches == 2 { after_clearing(first, ground) } else { some(first) }) returns last
      and last is some(end) {
    layer_at(end.height) != layer
  }
}

// The real flight a watch later, or none if it ends or sinks to this height. Only claims use this.
fn after_clearing(now: Flight, height: Int) -> Flight? {
  claim if result is some(end) and now.trim().try_watch() returns trial {
    end.ending is none and end.trim() == trial.end and trial.lowest > height
  }

  var later = copy now
  for _ in 0..4 {
    later = after_hour(later)
    if later.ending is not none or later.height <= height { return none }
  }

  later
}

// The real flight once she's had time to get there, or none if there's no order that could be
// given. Only claims use this.
fn after_following(now: Flight, layer: Layer, way: Way) -> Flight? {
  next = after_watch(match way {
    :no_order => now
    :drop(kg) | :only_just(kg, _) => after_order(now, :drop_sand(kg))
    :vent(volume) => after_order(now, :vent(volume))
    else => return none
  })

  if watches_for(now, layer, way) == 2 { after_watch(next) } else { next }
}

// The flight once a row's order has been given, or none if the row gives no order.
fn after_giving(now: Flight, way: Way) -> Flight? {
  match way {
    :no_order => now
    :drop(kg) | :only_just(kg, _) => after_order(now, :drop_sand(kg))
    :vent(volume) => after_order(now, :vent(volume))
    :lose(_, _) | :underground | :too_cold | :out_of_reach => none
  }
}

// What the navigator would warn of, were this order given.
fn mark_for(now: Flight, way: Way) -> Mark? {
  // There's a mark just when the order leaves a warning, and it has that danger and that hour.
  claim if after_giving(now, way) returns given {
    if given is some(ordered) and lookout.warning(ordered) is some(told) {
      result is some(mark)
        and mark.hour == told.hour
        and (mark.danger is :off) == (told.cause is :edge_of_chart)
    } else {
      result is none
    }
  }

  // No order loses her on the way to its layer without a mark that says how and when.
  claim every layer: Layer {
    if after_following(now, layer, way) returns some(end) {
      (if end.ending == :grounded { result == Mark { danger: :down, hour: end.hour } })
        and if end.ending == :blown_away { result == Mark { danger: :off, hour: end.hour } }
    }
  }

  warned = try lookout.warning(try after_giving(now, way))
  danger: Danger = match warned.cause {
    :cooling | :high_ground | :too_heavy => :down
    :edge_of_chart => :off
  }

  Mark { danger, hour: warned.hour }
}

pub fn text(expedition: Expedition) -> Text {
  now = expedition.flight
  var rows: List<List<Text>> = [["", "layer (m)", "wind blows to", "to end the watch there"]]
  var marked = List<Danger>()
  for _, layer in reverse Layer.all {
    way = way_to(now, layer)
    var advice = describe_way(now, layer, way)
    if mark_for(now, way) is some(mark) {
      advice.add(" {mark.danger.word} at {clock_text(mark.hour)}")
      marked.push(mark.danger)
    }

    rows.push([
      if layer == layer_at(now.height) { ">" } else { "" },
      layer_heights(layer),
      if expedition.known_wind(layer) is some(wind) { describe(wind) } else { "?" },
      advice,
    ])
  }

  var text = unicode.format_table(rows, [:left, :right])
  for danger in Danger.all {
    if not marked.has(danger) { continue }
    text.add("{danger.word}: with that order and no other, she would {danger.fate} at that hour.\n")
  }

  if weather.is_turning(now.hour) {
    text.add("The glass is moving: every wind will change during this watch.\n")
  }

  text
}

fn describe_way(now: Flight, layer: Layer, way: Way) -> Text {
  takes_two = watches_for(now, layer, way) == 2
  delay = if takes_two { " (takes two watches)" } else { "" }
  and_delay = if takes_two { ", two watches" } else { "" }
  match way {
    :no_order => "just wait{delay}"
    :drop(kg) => "drop {kg}{delay}"
    :only_just(0, _) => "just wait (only just{and_delay})"
    :only_just(kg, _) => "drop {kg} (only just{and_delay})"
    :lose(kg, _) => "lose {kg} kg (more than the sand{and_delay})"
    :vent(volume) => "vent {volume}{delay}"
    :underground => "(the ground is too high)"
    :too_cold => "(too cold without furs)"
    :out_of_reach => "(out of reach for now)"
  }
}

fn describe(wind: Wind) -> Text {
  east = F64(wind.east)
  north = F64(wind.north)
  point = (east.atan2(north).to_degrees() / 22.5).round().to_int() else panic("an angle is finite")
  speed = east.hypot(north).to_fixed(0)
  "{compass_points[point.floor_mod(16)].pad_end(3)} {speed.pad_start(2)} km/h"
}
