// Sets what the player reads beside what then happens. The wording and the clock are worked out
// afresh here, and the future is flown hour by hour, so that nothing is taken from the lookout.
import ./flight { after_hour, after_order }
import ./load { Item }
import ./rambles { moments_aloft, usual_seeds }
import ./typing { unwrapped }

fn clock(at: Flight) -> Int { (8 + at.hour) % 24 }

fn time(at: Flight) -> Text { "{clock(at).zero_pad(2)}:00" }

// Every hour that a report has to cover: at least eight, and from 16:00 all of them until 08:00.
fn hours_ahead(now: Flight) -> List<Flight> {
  var later = copy now, hours = List<Flight>()
  while later.ending is none and (hours.size < 8 or (clock(now) >= 16 and clock(later) != 8)) {
    later = after_hour(later)
    hours.push(later)
  }

  hours
}

fn left_alone(now: Flight) -> Flight { hours_ahead(now).last() else panic("she's still flying") }

fn ends_badly(now: Flight) -> Bool { left_alone(now).ending is some(:grounded | :blown_away) }

fn is_saved_by(now: Flight, kg: Size) -> Bool { not ends_badly(after_order(now, :drop_sand(kg))) }

fn true_heights(now: Flight) -> Text {
  shown = hours_ahead(now).filter(later => clock(later) % 4 == 0 or later.ending is not none)
  places = shown.map(later => match later.ending {
    none => "{later.height.with_commas()} m at {time(later)}"
    some(:arrived) => "the coast at {time(later)}"
    some(:grounded) => "down at {time(later)}"
    some(:blown_away) => "off the chart at {time(later)}"
  })

  "Expect {places.join(", ")}."
}

fn true_danger(now: Flight, end: Flight) -> Text {
  ground = end.position.terrain()
  place = "{ground.title} at {time(end)}"
  is_colder = now.weather.warmth(end.hour) < now.weather.warmth(now.hour)
  if is_colder and end.balance_height() <= ground.height < now.balance_height() {
    "The night's cooling will bring her down in {place}."
  } else if ground.height >= now.height {
    "The ground rises to {ground.height.with_commas()} m. She will strike {place}."
  } else {
    "She is too heavy, and will come down in {place}."
  }
}

fn true_advice(now: Flight) -> Text {
  until = if clock(now) >= 16 { "08:00" } else { "{(clock(now) + 8).zero_pad(2)}:00" }
  for kg in 1..=now.load.sand {
    if is_saved_by(now, kg) {
      return "Dropping {kg} kg of sand would keep her safe until {until}."
    }
  }

  "Sand alone won't keep her safe until {until}. "
    + "Try another wind, or type load to see what else could go."
}

fn true_outlook(now: Flight) -> Text {
  end = left_alone(now)
  true_heights(now) + match end.ending {
    some(:grounded) => " WARNING: {true_danger(now, end)} {true_advice(now)}"
    some(:blown_away) =>
      " WARNING: She will be blown off the chart at {time(end)}. Find another wind."
    _ if clock(now) == 16 => " Night falls at 20:00. The cooling won't bring her down."
    _ => ""
  }
}

fn check_outlooks(seed: u32) {
  for moment in moments_aloft(seed) {
    expect unwrapped(outlook(moment.flight)) == true_outlook(moment.flight)
  }
}

test "the heights, the warning and its advice all come true" { check_outlooks(each(usual_seeds)) }

test "the outlook comes true in any weather" (seed: u32) { check_outlooks(seed) }

fn is_safe_until(now: Flight, until: Str) -> Bool {
  var later = copy now
  while later.ending is none and time(later) != until { later = after_hour(later) }
  later.ending is not some(:grounded | :blown_away)
}

// This goes by the printed words alone, and knows nothing of how far the navigator looks.
fn check_promises(seed: u32) {
  for moment in moments_aloft(seed) {
    now = moment.flight
    said = unwrapped(outlook(now))
    if not said.lower_ascii().contains("sand") { continue }

    // Gas is always seeping away, so no sand is enough for good.
    until = (said.cut_text(" safe until ").1 else panic("no hour is named")).first_bytes(5)
    expect not is_safe_until(now, until)
    if said.cut_text("Dropping ").1 is some(rest) {
      kg = rest.cut(' ').0.to_int() else panic("not a weight")
      expect is_safe_until(after_order(now, :drop_sand(kg)), until)
    } else {
      for kg in 1..=now.load.sand {
        expect not is_safe_until(after_order(now, :drop_sand(kg)), until)
      }
    }
  }
}

test "advice about sand says how long it holds, and is true for that long" {
  check_promises(each(usual_seeds))
}

test "advice about sand is true for as long as it says in any weather" (seed: u32) {
  check_promises(seed)
}

test "the outlook advises the very last kilogram when it's needed" {
  var now = Expedition.start(1).flight
  now.obey(:vent(325))
  while is_saved_by(after_order(now, :vent(1)), 300) { now.obey(:vent(1)) }
  expect unwrapped(outlook(now))
    .ends_with("Dropping 300 kg of sand would keep her safe until 16:00.")
  now.obey(:vent(1))
  expect unwrapped(outlook(now)).contains("Sand alone won't keep her safe")
}

table watch_name(time: Int) -> Str {
  0    => "middle"
  4    => "dawn"
  8    => "forenoon"
  12   => "afternoon"
  16   => "evening"
  else => "night"
}

// Reads "1,200 km east" as 1200, and "7 km south" as -7.
fn signed_km(words: [Str], forward: Str, back: Str) -> Int {
  [number, "km", direction] = words else panic("not a distance")
  km = number.replace(",", "").parse_digits(10) else panic("not a number")
  expect direction == forward or direction == back
  if direction == forward { Int(km) } else { -Int(km) }
}

test "going as far as the report says, in the directions that it says, leads to Port Aurel" {
  for moment in moments_aloft(each(usual_seeds)) {
    line = status(moment).lines().first_where(line => line.starts_with("Port Aurel lies"))
    words = (line else panic("there's no bearing")).trim_suffix(".").words().list()
    here = moment.flight.position
    expect here.east + signed_km(words[3..6], "east", "west") == 2975
    expect here.north + signed_km(words[7..], "north", "south") == 680
  }
}

test "the report has the real time, height, ground and stores, and then the winds and outlook" {
  for moment in moments_aloft(each(usual_seeds)) {
    now = moment.flight
    report = status(moment)
    [title, height, _, stock, ..] = report.lines() else panic("the report is too short")
    expect title
      == "== Day {1 + (8 + now.hour) / 24}, {time(now)}: "
        + "the {watch_name(clock(now))} watch, {now.weather.sky(now.hour).name} =="

    ground = now.position.terrain()
    expect height
      == "Height {now.height.with_commas()} m, "
        + "over {ground.title} ({ground.height.with_commas()} m)."

    expect stock.starts_with(
      "Gas {now.gas.with_commas()} m3. Load {now.load.kg().with_commas()} kg, "
        + "with {now.load.sand} kg of sand and {now.load.test_balloons} test balloon"
    )

    expect report.ends_with("{stock}\n\n{winds.text(moment)}\n{outlook(now)}")
    expect report.lines().all(line => line.size <= 80)
  }
}

test "the printed load names just what's aboard, each with its own weight" {
  for moment in moments_aloft(each(usual_seeds)) {
    load = moment.flight.load
    aboard = Item.all.filter(item => load.has(item))
    total = 380 + 85 + 204 + load.sand + load.test_balloons + aboard.sum(item => item.kg)
    expect unwrapped(load_list(load))
      == "envelope and net 380 kg wicker car 85 kg crew of three 204 kg sand {load.sand} kg "
        + "test balloons {load.test_balloons} kg "
        + aboard.map(item => "{item.title} {item.kg} kg ").join("")
        + "TOTAL {total.with_commas()} kg"
  }
}
