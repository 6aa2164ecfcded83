// Proves what a row's order promises. The promises come first, and then the terms and lemmas that
// they use. The game calls nothing here.
part of ways

// She has the stores for an aimed order, and it takes the watches that the layer's distance calls
// for. No other row takes longer.
pub proof fn a_row_fits_the_stores_and_the_distance(now: Flight, layer: Layer) {
  claim if way_to(now, layer) returns way {
    match way {
      :no_order(watches) => watches == watches_to(now, layer)
      :drop(kg, watches) => kg <= now.load.sand and watches == watches_to(now, layer)
      :vent(volume, watches) => volume <= now.gas and watches == watches_to(now, layer)
      :only_just(_, watches) | :lose(_, watches) => watches <= watches_to(now, layer)
      else => true
    }
  }
}

pub proof fn following_a_row_gets_her_there(now: Flight, layer: Layer) {
  claim if now.ending is none
      and way_to(now, layer) returns way
      and after_following(now, way) returns some(end) {
    is_as_promised(now, layer, end)
  } by {
    a_trial_comes_true(now, layer, way_to(now, layer))
  }
}

// The sand is given up on only if no weight of it would do, nor just waiting.
pub proof fn the_sand_is_tried_first(now: Flight, layer: Layer) {
  claim if way_to(now, layer) returns way and way is :lose(_, _) | :out_of_reach {
    every less in 0..=now.load.sand { not would_do(now, less, layer) }
  }
}

pub proof fn only_just_is_said_when_it_should_be(now: Flight, layer: Layer) {
  // It names the least sand, and says one watch just when that has her there after one.
  claim if way_to(now, layer) returns :only_just(kg, watches) {
    kg <= now.load.sand
      and (watches == 1) == gets_there(now, kg, layer, 1)
      and every less in 0..kg { not would_do(now, less, layer) }
  }

  // Whenever the aim takes more than the sand, but some sand or none would do, it's "only just".
  claim if way_to(now, layer) returns way
      and has_room_for_aim(now, layer)
      and not meets_aim(now, now.load.sand, layer) {
    every kg in 0..=now.load.sand {
      if would_do(now, kg, layer) { way is :only_just(_, _) }
    }
  }

  // The margin is never given up while some weight of sand would meet the aim and get her there.
  claim if way_to(now, layer) returns :only_just(_, _) {
    every kg in 0..=now.load.sand {
      if meets_aim(now, kg, layer) { not gets_there(now, kg, layer, watches_to(now, layer)) }
    }
  }
}

pub proof fn a_distant_layer_counts_the_first_watch(now: Flight, layer: Layer) {
  require watches_to(now, layer) == 2

  // It isn't out of reach if any loss that she can afford would end this watch there.
  claim if way_to(now, layer) returns :out_of_reach {
    every kg in 0..=expendable_kg(now.load) { not gets_there(now, kg, layer, 1) }
  }

  // A loss that ends just this watch there is the least that would.
  claim if way_to(now, layer) returns :lose(kg, 1) {
    gets_there(now, kg, layer, 1) and every less in 0..kg { not gets_there(now, less, layer, 1) }
  }
}

// She has two watches to get to a layer whose middle is more than 2,700 m away: 2,400 m for one
// watch's climb or fall, and 300 m from the middle to the edge of the aim.
spec fn watches_to(now: Flight, layer: Layer) -> RowWatches {
  if (1000 * Int(layer) + 500 - now.height).abs() > 2700 { 2 } else { 1 }
}

// Doing as a row says has her in the layer, unless the flight ends first. If she comes down, it's
// on higher ground than what's below her now.
spec fn is_as_promised(now: Flight, layer: Layer, end: Flight) -> Bool {
  (if end.ending is none { layer_at(end.height) == layer })
    and if end.ending == :grounded {
      end.position.terrain().height > now.position.terrain().height
    }
}

// For a distant layer, the end of either watch counts.
spec fn would_do(now: Flight, kg: Int, layer: Layer) -> Bool {
  gets_there(now, kg, layer, 1) or gets_there(now, kg, layer, watches_to(now, layer))
}

// The table aims 200 m inside the layer, and as far above the ground.
spec fn aimed_height(now: Flight, layer: Layer) -> Int {
  max(1000 * Int(layer), now.position.terrain().height) + 200
}

spec fn has_room_for_aim(now: Flight, layer: Layer) -> Bool {
  aimed_height(now, layer) <= min(1000 * Int(layer) + 800, now.ceiling())
}

// Whether dropping this much would leave her balance that high when she's had time to get there.
spec fn meets_aim(now: Flight, kg: Int, layer: Layer) -> Bool {
  now.trim().balance_height_after(4 * watches_to(now, layer)) + 20 * kg >= aimed_height(now, layer)
}

// An order that passes the trial does as well in the real flight.
proof fn a_trial_comes_true(now: Flight, layer: Layer, way: Way) {
  require now.ending is none and match way {
    :no_order(watches) => gets_there(now, 0, layer, watches)
    :drop(kg, watches) | :only_just(kg, watches) =>
      kg <= now.load.sand and gets_there(now, kg, layer, watches)
    :vent(volume, watches) => volume <= now.gas and gets_there(now, -volume, layer, watches)
    else => true
  }

  claim if after_following(now, way) returns some(end) { is_as_promised(now, layer, end) }
}

// A weight of sand that the trial turns down wouldn't have done in the real flight either.
pub proof fn no_sand_is_overlooked(now: Flight, kg: Size, layer: Layer, watches: RowWatches) {
  require now.ending is none and kg <= now.load.sand and not gets_there(now, kg, layer, watches)

  spec ground = now.position.terrain().height
  claim if after_order(now, :drop_sand(kg)) returns ordered
      and after_clearing(ordered, ground) returns some(first)
      and (if watches == 2 { after_clearing(first, ground) } else { some(first) }) returns last
      and last is some(end) {
    layer_at(end.height) != layer
  }
}

// The real flight a watch later, or none if it ends or sinks to this height. Only claims use this.
fn after_clearing(now: Flight, height: Int) -> Flight? {
  claim if result is some(end) and now.trim().try_watch() returns trial {
    end.ending is none and end.trim() == trial.end and trial.lowest > height
  }

  var later = copy now
  for _ in 0..4 {
    later = after_hour(later)
    if later.ending is not none or later.height <= height { return none }
  }

  later
}

// The real flight once she's had time to get there, or none if there's no order that could be
// given. Only claims use this.
pub fn after_following(now: Flight, way: Way) -> Flight? {
  (ordered, count) = match way {
    :no_order(watches) => (copy now, watches)
    :drop(kg, watches) | :only_just(kg, watches) => (after_order(now, :drop_sand(kg)), watches)
    :vent(volume, watches) => (after_order(now, :vent(volume)), watches)
    else => return none
  }

  next = after_watch(ordered)
  if count == 2 { after_watch(next) } else { next }
}
