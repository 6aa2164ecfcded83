// Tries a plan on a copy of the real flight, for as far as the crew knows the winds.
import ./calendar { Hour, watch_hours }
import ./expedition { Expedition }
import ./flight { Flight, Order }
import ./lookout
import ./weather { Layer, is_turning, layer_at }

pub type Step = order(Order) | wait

// Why the crew can't say where the next hour would take her.
pub type Doubt = winds_turning | unknown_wind(Layer)

// What cuts a course short while she's still flying. Steps are counted from 1.
pub type Stop = in_doubt(Doubt, down_at: Hour?) | refused(step: Size)

pub data Course {
  flight: Flight,
  hours: List<Flight> = [],  // As she is at the end of each, before any more orders.
  steps_tried: Size = 0,     // The waits that follow the plan count too.
  stop: Stop? = none,
}

// This always ends, since the winds turn within a day.
pub fn reckon(expedition: Expedition, plan: [Step]) -> Course {
  var course = Course { flight: expedition.flight }
  while not course.is_over() {
    course = after_step(course, plan.get(course.steps_tried) else :wait, expedition)
  }

  course
}

fn Course.is_over(self) -> Bool { @stop is not none or @flight.ending is not none }

fn after_step(take course: Course, step: Step, expedition: Expedition) -> Course {
  course.steps_tried += 1
  match step {
    :order(order) => course.flight.obey(order) catch _ {
      course.stop = :refused(course.steps_tried)
    }
    :wait => course.fly_watch(expedition)
  }

  course
}

fn Course.fly_watch(edit self, expedition: Expedition) {
  ordered = @flight
  for _ in 0..watch_hours {
    if @flight.ending is not none { return }
    if doubt_about(@flight, expedition) is some(doubt) {
      // The navigator only speaks between watches, so the warning is from the start of this one.
      @stop = :in_doubt(doubt, lookout.down_at(ordered))
      return
    }

    @flight.fly_hour()
    @hours.push(@flight)
  }
}

// This goes by her trim. Flying the hour to see how it ends would give away an unmeasured wind.
fn doubt_about(flight: Flight, expedition: Expedition) -> Doubt? {
  if is_turning(flight.hour) { return :winds_turning }

  height = flight.trim().after_hour().height
  layer = layer_at(height)
  would_drift = height > flight.position.terrain().height
  if would_drift and expedition.known_wind(layer) is none { :unknown_wind(layer) } else { none }
}
