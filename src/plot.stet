// Prints where a plan would take her.
import ./calendar { Hour, clock_text, watch_hours }
import ./course { Doubt, Step }
import ./expedition { Expedition }
import ./flight { Flight }
import ./land
import ./logbook
import ./lookout { Warning }
import ./map
import ./sights { Sight }
import ./words { layer_heights }

pub fn text(expedition: Expedition, plan: [Step]) -> Text {
  plotted = course.try_plan(expedition, plan)
  end = plotted.flight
  outcome = match plotted.stop {
    some(:refused(step)) => return "She wouldn't have the stores for step {step}.\n"
    some(:in_doubt(doubt, warning)) => stop_line(end.hour, doubt) + warning_line(warning)
    none => ending_line(end)
  }

  hours = plotted.hours
  if hours.is_empty() { return outcome }
  map.chart(expedition, hours.map(later => later.position))
    + rows(hours)
    + ceiling_line(end.total_lost_at_ceiling - expedition.flight.total_lost_at_ceiling)
    + encounters(expedition, hours).map(wonder_line).join("")
    + outcome
}

fn rows(hours: [Flight]) -> Text {
  var page = copy logbook.heading
  for at, later in hours {
    if later.hour % watch_hours == 0 or at == hours.size - 1 { page.add(logbook.figures(later)) }
  }

  page
}

fn ceiling_line(lost: Size) -> Text {
  if lost > 0 { "She would lose {lost.with_commas()} m3 at the ceiling.\n" } else { "" }
}

// The first hour at which a wonder would be seen or, failing that, in range.
data Encounter { hour: Hour, is_seen: Bool }

fn encounters(expedition: Expedition, hours: [Flight]) -> List<Encounter> {
  unseen = Sight.all.filter(sight => not expedition.has_seen(sight))
  unseen.filter_map(sight => encounter_with(sight, hours)).sorted_by(encounter => encounter.hour)
}

fn encounter_with(sight: Sight, hours: [Flight]) -> Encounter? {
  if hours.first_where(later => sight.is_visible_from(later.fix())) is some(seen) {
    return Encounter { hour: seen.hour, is_seen: true }
  }

  near = try hours.first_where(later => sight.is_near(later.position))
  Encounter { hour: near.hour, is_seen: false }
}

fn wonder_line(encounter: Encounter) -> Text {
  time = clock_text(encounter.hour)
  if encounter.is_seen { return "A wonder would be seen at {time}.\n" }
  "A wonder would be near at {time}, but it needs daylight.\n"
}

fn ending_line(end: Flight) -> Text {
  time = clock_text(end.hour)
  match end.ending else panic("a course that isn't cut short ends with the flight") {
    :arrived => "She would reach the coast at {time}, "
      + "{end.position.km_to(land.port_aurel)} km from Port Aurel.\n"
    :grounded => "She would meet the ground in {end.position.terrain().title} at {time}.\n"
    :blown_away => "She would be blown off the chart at {time}.\n"
  }
}

fn stop_line(hour: Hour, doubt: Doubt) -> Text {
  reason = match doubt {
    :winds_turning => "the winds are turning"
    :unknown_wind(layer) => "the wind at {layer_heights(layer)} m isn't known"
  }

  "The plot stops at {clock_text(hour)}: {reason}.\n"
}

fn warning_line(warning: Warning?) -> Text {
  warned = warning else return ""
  "With no more orders, she would be {warned.cause.danger.state} at {clock_text(warned.hour)}.\n"
}
