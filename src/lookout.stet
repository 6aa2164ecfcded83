// The navigator's reckoning of what will happen if the crew does nothing. It flies a copy of the
// real flight, so that the warning and the weather can't disagree.
import ./calendar { Hour, time_of_day, watch_hours }
import ./flight { Flight, after_order, after_watch }
import ./land { Terrain }

// The last watch that begins before nightfall.
pub const evening_watch = 16

// How she would be lost: to the ground, or over the chart's edge. `mark` ends a row of the table,
// and `fate` explains it below the rows, in this order. A plot says that she would be in this
// `state`.
pub table Danger | mark: Str | fate: Str         | state: Str {
  down           | "DOWN"    | "meet the ground" | "DOWN"
  off            | "OFF"     | "leave the chart" | "OFF the chart"
}

// Why she would be lost. The marks, a plot and the advice all go by the `danger` that's given here.
pub table Cause | danger: Danger {
  cooling       | :down
  high_ground   | :down
  too_heavy     | :down
  edge_of_chart | :off
}

pub data Warning { cause: Cause, hour: Hour, terrain: Terrain }

// From the evening watch on, the reckoning runs to 08:00, when the sun has undone the night's
// cooling. It's never shorter than two watches, which leaves time to climb.
fn watches_ahead(hour: Hour) -> Int {
  time = time_of_day(hour)
  if time >= evening_watch { (24 + calendar.launch_time - time).ceil_div(watch_hours) } else { 2 }
}

// The hour at which the reckoning stops. Nothing is promised beyond it.
pub fn horizon(now: Hour) -> Hour { now + watches_ahead(now) * watch_hours }

fn flight_at_horizon(flight: Flight) -> Flight {
  var later = copy flight
  for _ in 0..watches_ahead(flight.hour) { later = after_watch(later) }
  later
}

fn is_lost(flight: Flight) -> Bool { flight.ending is some(:grounded | :blown_away) }

spec fn is_flying_or_across(flight: Flight) -> Bool {
  flight.ending is none or flight.ending == :arrived
}

spec fn foretells(told: Warning?, end: Flight) -> Bool {
  warned = told else return is_flying_or_across(end)
  not is_flying_or_across(end)
    and warned.hour == end.hour
    and warned.terrain == end.position.terrain()
    and (warned.cause == :edge_of_chart) == (end.ending == :blown_away)
}

pub fn warning(flight: Flight) -> Warning? {
  // The crew is warned just when doing nothing would end badly: by 08:00 if it's 16:00 or 20:00,
  // and otherwise within two watches. The warning names that very hour and place.
  spec time = time_of_day(flight.hour)
  spec in_two_watches = after_watch(after_watch(flight))
  claim if time == 16 { foretells(result, after_watch(after_watch(in_two_watches))) }
  claim if time == 20 { foretells(result, after_watch(in_two_watches)) }
  claim if time < 16 { foretells(result, in_two_watches) }

  // At any hour, silence means that the next watch is safe.
  claim if result is none { is_flying_or_across(after_watch(flight)) }

  // At any hour, a loss within two watches is the one that's told. The table's marks rely on this.
  claim if not is_flying_or_across(in_two_watches) { foretells(result, in_two_watches) }

  end = flight_at_horizon(flight)
  if not is_lost(end) { return none }
  Warning { cause: cause_of(flight, end), hour: end.hour, terrain: end.position.terrain() }
}

fn cause_of(now: Flight, end: Flight) -> Cause {
  if end.ending == :blown_away { return :edge_of_chart }

  ground = end.position.terrain().height
  has_cooled = now.weather.warmth(end.hour) < now.weather.warmth(now.hour)
  if has_cooled and now.balance_height() > ground >= end.balance_height() { return :cooling }
  if ground >= now.height { :high_ground } else { :too_heavy }
}

// Whoever is told nothing at 16:00 can sleep: at 08:00 she's across, or still above the ground.
pub proof fn silence_means_a_safe_night(evening: Flight) {
  require time_of_day(evening.hour) == 16 and evening.ending is none and warning(evening) is none

  spec morning = after_watch(after_watch(after_watch(after_watch(evening))))
  claim morning.ending == :arrived
    or (morning.hour == evening.hour + 16 and morning.height > morning.position.terrain().height)
}

// The same goes for whoever is told nothing at nightfall.
pub proof fn silence_at_nightfall_means_a_safe_night(dusk: Flight) {
  require time_of_day(dusk.hour) == 20 and dusk.ending is none and warning(dusk) is none

  spec morning = after_watch(after_watch(after_watch(dusk)))
  claim morning.ending == :arrived
    or (morning.hour == dusk.hour + 12 and morning.height > morning.position.terrain().height)
}

// The least sand that would lift the warning, or none if sand alone can't. Each weight is tried,
// since more isn't always safer: it may lift her into a wind that blows toward a mountain.
pub fn sand_needed(flight: Flight) -> Size? {
  claim if result is some(kg) {
    kg <= flight.load.sand and warning(after_order(flight, :drop_sand(kg))) is none
  }

  // No smaller weight would do. If none is named, no weight would, down to the last kilogram.
  claim every less in 0..(result else (flight.load.sand + 1)) {
    warning(after_order(flight, :drop_sand(less))) is not none
  }

  for kg in 0..=flight.load.sand {
    if warning(after_order(flight, :drop_sand(kg))) is none { return kg }
  }

  none
}

// The flight as it's expected to be at the end of each watch in the reckoning.
pub fn expected_watches(flight: Flight) -> List<Flight> {
  claim every i, watch in result {
    watch == after_watch(if i == 0 { flight } else { result[i - 1] })
  }

  // It looks as far as the warning does, unless the flight ends first.
  claim result.size == watches_ahead(flight.hour) or (result.last() else flight).ending is not none

  var later = copy flight, expected = List<Flight>()
  for _ in 0..watches_ahead(flight.hour) {
    if later.ending is not none { break }
    later = after_watch(later)
    expected.push(later)
  }

  expected
}
