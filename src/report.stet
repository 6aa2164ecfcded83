// What the player is told about the balloon as she is now.
import ./calendar { clock_text, day, time_of_day, watch_hours }
import ./expedition { Expedition }
import ./flight { Flight }
import ./land
import ./load { Load }
import ./lookout { Warning }
import ./winds
import ./words { metres, offset, paragraph }

const watch_names: List<Text> = ["middle", "dawn", "forenoon", "afternoon", "evening", "night"]

pub fn status(expedition: Expedition) -> Text {
  now = expedition.flight
  watch = watch_names[time_of_day(now.hour) / watch_hours]
  sky = now.weather.sky(now.hour).name
  terrain = now.position.terrain()
  "== Day {day(now.hour)}, {clock_text(now.hour)}: the {watch} watch, {sky} ==\n"
    + "Height {metres(now.height)}, over {terrain.title} ({metres(terrain.height)}).\n"
    + "Port Aurel lies {offset(now.position, land.port_aurel)}.\n"
    + prospects(expedition)
}

// All that the next order is chosen by: the stores, the table of winds and the outlook.
pub fn prospects(expedition: Expedition) -> Text {
  stores(expedition.flight) + "\n{winds.text(expedition)}\n" + outlook(expedition.flight)
}

pub fn stores(now: Flight) -> Text {
  "Gas {now.gas.with_commas()} m3. Load {now.load.kg().with_commas()} kg, "
    + "with {now.load.sand} kg of sand and "
    + "{now.load.test_balloons.with_noun("test balloon", "test balloons")}.\n"
}

// What will happen if no more orders are given.
pub fn outlook(now: Flight) -> Text {
  heights = lookout.expected_watches(now).map(expected_height).join(", ")
  var text = paragraph("Expect {heights}.")
  if lookout.warning(now) is some(warning) {
    text.add(paragraph("WARNING: {describe_cause(warning)} {advice(now, warning)}"))
  } else if time_of_day(now.hour) == lookout.evening_watch {
    text.add("Night falls at {calendar.nightfall}:00. The cooling won't bring her down.\n")
  }

  text
}

fn expected_height(later: Flight) -> Text {
  place = match later.ending {
    none => metres(later.height)
    some(:arrived) => "the coast"
    some(:grounded) => "down"
    some(:blown_away) => "off the chart"
  }

  "{place} at {clock_text(later.hour)}"
}

fn describe_cause(warning: Warning) -> Text {
  place = "{warning.terrain.title} at {clock_text(warning.hour)}"
  match warning.cause {
    :cooling => "The night's cooling will bring her down in {place}."
    :high_ground => "The ground rises to {metres(warning.terrain.height)}. She will strike {place}."
    :too_heavy => "She is too heavy, and will come down in {place}."
    :edge_of_chart => "She will be blown off the chart at {clock_text(warning.hour)}."
  }
}

fn advice(now: Flight, warning: Warning) -> Text {
  match warning.cause.danger {
    :down => sand_advice(now)
    // Naming a weight here would do the player's steering, with winds that they haven't measured.
    :off => "Find another wind."
  }
}

fn sand_advice(now: Flight) -> Text {
  safe = "keep her safe until {clock_text(lookout.horizon(now.hour))}"
  if lookout.sand_needed(now) is some(kg) { return "Dropping {kg} kg of sand would {safe}." }
  "Sand alone won't {safe}. Try another wind, or type load to see what else could go."
}

pub fn load_list(load: Load) -> Text {
  var text = ""
  for entry in load.entries() { text.add(load_line(entry.title, entry.kg)) }
  text + load_line("TOTAL", load.kg())
}

fn load_line(title: Str, kg: Int) -> Text {
  "  {title.pad_end(18)}{kg.with_commas().pad_start(6)} kg\n"
}
