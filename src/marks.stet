// Marks a row of the table whose order would bring a warning.
import ./calendar { Hour }
import ./flight { Flight, after_order }
import ./lookout { Danger }
import ./ways { Way, after_following }

pub data Mark { danger: Danger, hour: Hour }

// The flight once a row's order has been given, or none if the row gives no order.
fn after_giving(now: Flight, way: Way) -> Flight? {
  match way {
    :no_order(_) => now
    :drop(kg, _) | :only_just(kg, _) => after_order(now, :drop_sand(kg))
    :vent(volume, _) => after_order(now, :vent(volume))
    :lose(_, _) | :underground | :too_cold | :out_of_reach => none
  }
}

// What the navigator would warn of, were this order given.
pub fn mark_for(now: Flight, way: Way) -> Mark? {
  // There's a mark just when the order leaves a warning, and it has that danger and that hour.
  claim if after_giving(now, way) returns given {
    if given is some(ordered) and lookout.warning(ordered) is some(told) {
      result is some(mark)
        and mark.hour == told.hour
        and (mark.danger is :off) == (told.cause is :edge_of_chart)
    } else {
      result is none
    }
  }

  // No order loses her on the way to its layer without a mark that says how and when.
  claim if after_following(now, way) returns some(end) {
    (if end.ending == :grounded { result == Mark { danger: :down, hour: end.hour } })
      and if end.ending == :blown_away { result == Mark { danger: :off, hour: end.hour } }
  }

  warned = try lookout.warning(try after_giving(now, way))
  Mark { danger: warned.cause.danger, hour: warned.hour }
}
