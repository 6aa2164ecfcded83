// Proves what a row's order promises. Nothing here is built into the game.
part of ways

// Doing as a row says has her in the layer, unless the flight ends first. If she comes down, it's
// on higher ground than what's below her now.
spec fn is_as_promised(now: Flight, layer: Layer, end: Flight) -> Bool {
  (if end.ending is none { layer_at(end.height) == layer })
    and if end.ending == :grounded {
      end.position.terrain().height > now.position.terrain().height
    }
}

// For a distant layer, the end of either watch counts.
spec fn would_do(now: Flight, kg: Int, layer: Layer) -> Bool {
  gets_there(now, kg, layer, 1) or gets_there(now, kg, layer, watches_to(now, layer))
}

// The table aims 200 m inside the layer, and as far above the ground.
spec fn aimed_height(now: Flight, layer: Layer) -> Int {
  max(1000 * Int(layer), now.position.terrain().height) + 200
}

spec fn has_room_for_aim(now: Flight, layer: Layer) -> Bool {
  aimed_height(now, layer) <= min(1000 * Int(layer) + 800, now.ceiling())
}

// Whether dropping this much would leave her balance that high when she's had time to get there.
spec fn meets_aim(now: Flight, kg: Int, layer: Layer) -> Bool {
  now.trim().balance_height_after(4 * watches_to(now, layer)) + 20 * kg >= aimed_height(now, layer)
}

// An order that passes the trial does as well in the real flight.
proof fn a_trial_comes_true(now: Flight, layer: Layer, way: Way) {
  spec watches = watches_for(now, layer, way)

  require now.ending is none and match way {
    :no_order => gets_there(now, 0, layer, watches)
    :drop(kg) | :only_just(kg, _) => kg <= now.load.sand and gets_there(now, kg, layer, watches)
    :vent(volume) => volume <= now.gas and gets_there(now, -volume, layer, watches)
    else => true
  }

  claim if after_following(now, layer, way) returns some(end) { is_as_promised(now, layer, end) }
}

// A weight of sand that the trial turns down wouldn't have done in the real flight either.
pub proof fn no_sand_is_overlooked(now: Flight, kg: Size, layer: Layer, watches: RowWatches) {
  require now.ending is none and kg <= now.load.sand and not gets_there(now, kg, layer, watches)

  spec ground = now.position.terrain().height
  claim if after_order(now, :drop_sand(kg)) returns ordered
      and after_clearing(ordered, ground) returns some(first)
      and (if watches == 2 { after_clearing(first, ground) } else { some(first) }) returns last
      and last is some(end) {
    layer_at(end.height) != layer
  }
}

// The real flight a watch later, or none if it ends or sinks to this height. Only claims use this.
fn after_clearing(now: Flight, height: Int) -> Flight? {
  claim if result is some(end) and now.trim().try_watch() returns trial {
    end.ending is none and end.trim() == trial.end and trial.lowest > height
  }

  var later = copy now
  for _ in 0..4 {
    later = after_hour(later)
    if later.ending is not none or later.height <= height { return none }
  }

  later
}

// The real flight once she's had time to get there, or none if there's no order that could be
// given. Only claims use this.
pub fn after_following(now: Flight, layer: Layer, way: Way) -> Flight? {
  next = after_watch(match way {
    :no_order => now
    :drop(kg) | :only_just(kg, _) => after_order(now, :drop_sand(kg))
    :vent(volume) => after_order(now, :vent(volume))
    else => return none
  })

  if watches_for(now, layer, way) == 2 { after_watch(next) } else { next }
}
