// Tries a plan on a copy of the real flight, for as far as the crew knows the winds.
part unmeasured

import ./calendar { Hour, watch_hours }
import ./expedition { Expedition }
import ./flight { Flight, Order, after_hour, after_order, after_watch }
import ./lookout { Warning }
import ./trim { Trim }
import ./weather { Layer, is_turning, layer_at }

pub type Step = order(Order) | wait

// Why the crew can't say where the next hour would take her.
pub type Doubt = winds_turning | unknown_wind(Layer)

// What cuts a course short while she's still flying. Steps are counted from 1.
pub type Stop = in_doubt(Doubt, Warning?) | refused(step: Size)

pub data Course {
  flight: Flight,
  hours: List<Flight> = [],  // As she is at the end of each, before any more orders.
  steps_tried: Size = 0,     // The waits that follow the plan count too.
  stop: Stop? = none,
}

// The real flight once this many lines have been typed: the plan's steps, and then waits.
spec fn after_typing(start: Flight, plan: [Step], lines: Int) -> Flight {
  if lines <= 0 { return start }

  before = after_typing(start, plan, lines - 1)
  if plan.get(lines - 1) is some(:order(order)) {
    after_order(before, order)
  } else {
    after_hours(before, 4)
  }
}

// Each hour that she has really flown by then.
spec fn hours_flown(start: Flight, plan: [Step], lines: Int) -> [Flight] {
  if lines <= 0 { return [] }

  earlier = hours_flown(start, plan, lines - 1)
  if plan.get(lines - 1) is some(:order(_)) { return earlier }
  earlier + next_hours(after_typing(start, plan, lines - 1), 4)
}

spec fn after_hours(now: Flight, count: Int) -> Flight {
  if count <= 0 { now } else { after_hour(after_hours(now, count - 1)) }
}

spec fn next_hours(now: Flight, count: Int) -> [Flight] {
  if count <= 0 or now.ending is not none { return [] }
  [after_hour(now)] + next_hours(after_hour(now), count - 1)
}

spec fn is_during_watch(now: Flight, ordered: Flight) -> Bool {
  now.hour - ordered.hour < 4 and now == after_hours(ordered, now.hour - ordered.hour)
}

// `after_typing` and `hours_flown` take a `wait` to be four hours of `after_hour`. This shows that
// the game's own watch is just that.
pub proof fn a_wait_is_four_hours(now: Flight) {
  claim if after_watch(now) returns later { later == after_hours(now, 4) }
}

spec fn has_stores_for(now: Flight, order: Order) -> Bool {
  match order {
    :drop_sand(kg) => kg <= now.load.sand
    :jettison(item) => now.load.has(item)
    :vent(volume) => volume <= now.gas
    :release_test_balloon => now.load.test_balloons > 0
  }
}

spec fn would_be_refused(start: Flight, plan: [Step], step: Int) -> Bool {
  plan.get(step - 1) is some(:order(order))
    and not has_stores_for(after_typing(start, plan, step - 1), order)
}

// This always ends, since the winds turn within a day.
pub fn try_plan(expedition: Expedition, plan: [Step]) -> Course {
  // The plotted hours are the first of those that typing the steps would really fly. If nothing
  // cuts the course short, it has them all, and ends just as the flight would.
  spec start = expedition.flight
  claim result.hours.is_prefix_of(hours_flown(start, plan, result.steps_tried))
  claim if result.stop is none {
    result.hours == hours_flown(start, plan, result.steps_tried)
      and result.flight == after_typing(start, plan, result.steps_tried)
      and result.flight.ending is not none
  }

  // A step that's tried is refused just when it really would be.
  claim every step in 1..=result.steps_tried {
    would_be_refused(start, plan, step) == (result.stop is some(:refused(named)) and named == step)
  }

  // It stops for a doubt only where the real flight would meet one. It tells of whatever she would
  // be warned of at the start of that watch.
  claim if result.stop is some(:in_doubt(doubt, warning)) {
    is_during_watch(result.flight, after_typing(start, plan, result.steps_tried - 1))
      and doubt_about(result.flight, expedition) == doubt
      and warning == lookout.warning(after_typing(start, plan, result.steps_tried - 1))
  }

  var course = Course { flight: expedition.flight }
  while not course.is_over() {
    invariant course.hours.is_prefix_of(hours_flown(start, plan, course.steps_tried))
    invariant if course.stop is none {
      course.hours == hours_flown(start, plan, course.steps_tried)
        and course.flight == after_typing(start, plan, course.steps_tried)
    }

    invariant every step in 1..=course.steps_tried {
      would_be_refused(start, plan, step)
        == (course.stop is some(:refused(named)) and named == step)
    }

    invariant if course.stop is some(:in_doubt(doubt, warning)) {
      is_during_watch(course.flight, after_typing(start, plan, course.steps_tried - 1))
        and doubt_about(course.flight, expedition) == doubt
        and warning == lookout.warning(after_typing(start, plan, course.steps_tried - 1))
    }

    course = after_step(course, plan.get(course.steps_tried) else :wait, expedition)
  }

  course
}

fn Course.is_over(self) -> Bool { @stop is not none or @flight.ending is not none }

fn after_step(take course: Course, step: Step, expedition: Expedition) -> Course {
  course.steps_tried += 1
  match step {
    :order(order) => course.flight.obey(order) catch _ {
      course.stop = :refused(course.steps_tried)
    }
    :wait => course.fly_watch(expedition)
  }

  course
}

fn Course.fly_watch(edit self, expedition: Expedition) {
  require @stop is none
  claim @steps_tried == old @steps_tried
  spec flown = old @hours + next_hours(old @flight, 4)
  claim @hours.is_prefix_of(flown)
  claim if @stop is none { @hours == flown and @flight == after_hours(old @flight, 4) }
  claim @stop is not some(:refused(_))
  claim if @stop is some(:in_doubt(doubt, warning)) {
    is_during_watch(@flight, old @flight)
      and doubt_about(@flight, expedition) == doubt
      and warning == lookout.warning(old @flight)
  }

  ordered = @flight
  for done in 0..watch_hours {
    invariant @flight == after_hours(ordered, done) and @flight.hour == ordered.hour + done
    invariant @hours + next_hours(@flight, 4 - done) == flown

    if @flight.ending is not none { return }
    if doubt_about(@flight, expedition) is some(doubt) {
      // The navigator only speaks between watches, so the warning is from the start of this one.
      @stop = :in_doubt(doubt, lookout.warning(ordered))
      return
    }

    @flight.fly_hour()
    @hours.push(@flight)
  }
}

// This goes by her trim. Flying the hour to see how it ends would give away an unmeasured wind.
fn doubt_about(flight: Flight, expedition: Expedition) -> Doubt? {
  // While the winds hold, there's doubt just when she would really drift in an unknown layer.
  claim (result == :winds_turning) == (flight.hour % 28 >= 24)
  claim if flight.ending is none and flight.hour % 28 < 24 and after_hour(flight) returns next {
    if next.height > flight.position.terrain().height
        and expedition.known_wind(layer_at(next.height)) is none {
      result == :unknown_wind(layer_at(next.height))
    } else {
      result is none
    }
  }

  if is_turning(flight.hour) { return :winds_turning }

  height = flight.trim().after_hour().height
  layer = layer_at(height)
  would_drift = height > flight.position.terrain().height
  if would_drift and expedition.known_wind(layer) is none { :unknown_wind(layer) } else { none }
}
