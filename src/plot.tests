import random
import ./flight { after_hour, floating }
import ./game { Game }
import ./load { Item }
import ./rambles { moments_aloft, usual_seeds }
import ./report
import ./typing { played, unwrapped, warning_in }
import ./weather { Layer }
import ./winds

// The lines of the reply to one more line, which may have commas of its own, as a plan does.
fn reply_after(seed: u32, orders: Str, line: Str) -> List<Text> {
  var game = played(seed, orders)
  game.respond(line).lines().map(printed => "{printed}")
}

test "a plot stops where a wind isn't known" {
  expect reply_after(1, "", "plot").last()
    == "The plot stops at 09:00: the wind at 1,000-1,999 m isn't known."
}

test "a plot ends where she would meet the ground" {
  expect reply_after(1, "", "plot vent 19").last()
    == "She would meet the ground in the Outer Sea at 01:00."
}

test "a plot ends where she would leave the chart" {
  expect reply_after(10, "test", "plot drop 200").last()
    == "She would be blown off the chart at 01:00."
}

const to_the_last_day = "test,drop 100,w,w,w,drop 55,w,w,w,w,w,w,drop 62,w,w,w,w,w"

test "a plot reaches the coast, though the winds are about to turn" {
  expect reply_after(141, to_the_last_day, "plot").last()
    == "She would reach the coast at 16:00, 277 km from Port Aurel."
}

test "a step is only refused if the plot gets as far as that" {
  plan = "plot drop 200, wait, drop 101"
  expect reply_after(1, "", plan)
    == ["The plot stops at 08:00: the wind at 1,000-1,999 m isn't known."]
  expect reply_after(1, "test", plan) == ["She wouldn't have the stores for step 3."]
}

test "any other step turns the whole plan down" {
  plan = each("plot test", "plot drop 10,", "plot drop 0", "plot vent 100, wait, map")
  expect reply_after(1, each("", "test"), plan)
    == ["A plan is drop, vent and wait, with commas between (plot drop 10, wait, vent 5)."]
}

test "while the winds turn nothing is plotted, but the navigator still warns of the ground" {
  day = "test,drop 30,w,w,w,w,w,w"
  stop = "The plot stops at 08:00: the winds are turning."
  expect reply_after(1, day, "plot") == [stop]
  expect reply_after(1, day, "plot vent 100")
    == [stop, "With no more orders, she would be DOWN at 10:00."]
}

test "the DOWN line reckons with a wind that isn't known" {
  expect reply_after(20, "w, w, t, w, d 47, w, w, w, w", "plot vent 100") == [
    "The plot stops at 12:00: the wind at 1,000-1,999 m isn't known.",
    "With no more orders, she would be DOWN at 15:00.",
  ]
}

test "a plot that stops warns of the chart's edge, even in a wind that isn't known" {
  expect reply_after(13, "wait,wait", "plot drop 60").last_items(2) == [
    "The plot stops at 17:00: the wind at 2,000-2,999 m isn't known.",
    "With no more orders, she would be OFF the chart at 03:00.",
  ]
}

test "a plot that ends off the chart, or stops with no warning, has no OFF line" {
  expect reply_after(13, "wait,wait", "plot drop 27").last()
    == "She would be blown off the chart at 21:00."
  expect reply_after(13, "wait,wait", "plot").last()
    == "The plot stops at 08:00: the winds are turning."
}

// The chart's rows, without the border above and below.
fn chart_of(lines: [Text]) -> [Text] { lines[1..16] }

fn marks_in(lines: [Text]) -> Int { chart_of(lines).sum(row => row.count("x")) }

// The rows of a plot or the log, with one space between their columns.
fn rows_of(lines: [Text]) -> List<Text> {
  spaced = lines.map(line => unwrapped(line))
  spaced.filter(line => line.count(" ") == 8 and not line.bytes.any(byte => byte.is_letter()))
}

test "a plot has the chart with her course on it, and a row for each watch" {
  lines = reply_after(1, "test", "plot drop 30")
  expect chart_of(lines)[7].starts_with("|~~.@xxxxxxxx..ttttt")
  expect chart_of(lines)[8].starts_with("|~~~.......xx..tttttt")
  expect marks_in(lines) == 10
  expect lines[17..] == [
    "day  time  km east  km north  height m  gas m3  load kg  sand kg  tests",
    "  1  12:00      96        -8     1,782   1,143    1,071      270      7",
    "  1  16:00     192       -16     1,742   1,141    1,071      270      7",
    "  1  20:00     288       -24     1,314   1,139    1,071      270      7",
    "  2  00:00     384       -32     1,001   1,137    1,071      270      7",
    "  2  04:00     348       -48       894   1,135    1,071      270      7",
    "  2  08:00     411       -58     1,240   1,133    1,071      270      7",
    "The plot stops at 08:00: the winds are turning.",
  ]
}

test "a plot spends no sand, and leaves no mark on the map" {
  expect reply_after(1, "test,plot drop 30", "look")[3].contains("with 300 kg of sand")
  expect marks_in(reply_after(1, "test,plot drop 30", "map")) == 0
}

test "a watch's row comes before the next watch's orders" {
  shown = rows_of(reply_after(1, "test", "plot drop 51, wait, wait, wait, vent 20"))
  expect shown[2].starts_with("1 20:00 ") and shown[2].ends_with(" 1,139 1,050 249 7")
  expect shown.last() == "2 08:00 355 86 1,260 1,113 1,050 249 7"
}

test "a plot that ends mid-watch has a row for that hour" {
  (seed, orders, plan, count, last) = each(
    (1, "", "plot", 1, "1 09:00 -9 -4 951 "),
    (1, "", "plot vent 19", 5, "2 01:00 -144 -64 0 "),
    (10, "test", "plot drop 200", 5, "2 01:00 -177 184 4,376 "),
  )
  shown = rows_of(reply_after(u32(seed), orders, plan))
  expect shown.size == count and shown[count - 1].starts_with(last)
}

test "an x doesn't hide the balloon" {
  expect chart_of(reply_after(1, "", "plot")) == chart_of(reply_after(1, "", "map"))
}

test "the rows of a plot to the coast become the log's" {
  plotted = rows_of(reply_after(141, to_the_last_day, "plot"))
  expect plotted.size == 6 and plotted[5].starts_with("4 16:00 2,697 -178 4,589 ")
  expect rows_of(reply_after(141, "{to_the_last_day},plot,w,w,w,w,w", "w")).last_items(6) == plotted
}

// The sentences that follow the rows.
fn remarks_of(lines: [Text]) -> List<Text> { lines.filter(line => line.ends_with(".")) }

test "a wonder that's passed in the dark needs daylight" {
  lines = reply_after(1, "test", "P d the anchor,drop 20 kg")
  expect rows_of(lines).last() == "2 08:00 520 96 1,640 1,133 1,051 280 7"
  expect remarks_of(lines) == [
    "A wonder would be near at 22:00, but it needs daylight.",
    "The plot stops at 08:00: the winds are turning.",
  ]
}

test "a wonder that's still in range at sunrise has just the hour at which it's seen" {
  expect remarks_of(reply_after(1, "test", "plot drop 51, wait, wait, wait, vent 20"))
    == ["A wonder would be seen at 05:00.", "The plot stops at 08:00: the winds are turning."]
}

test "a plot gives the gas that would be lost at the ceiling" {
  expect remarks_of(reply_after(10, "test", "plot drop 200"))
    == ["She would lose 7 m3 at the ceiling.", "She would be blown off the chart at 01:00."]
}

// A model of the reply, written from the rules for a plot in README.md and NOTES.md. It gives the
// steps to a real expedition, and takes what the crew knows from the printed table, map and
// warning.
fn true_plot(start: Expedition, plan: [Step]) -> Text {
  layers = winds.text(start).lines()[1..6].reversed().map(row => "{row[1..].trim()}")
  var real = copy start, hours = List<Flight>()
  for at, step in plan + List.filled(7, Step.wait) {
    if step is :order(order) {
      real.obey(order) catch _ { return "She wouldn't have the stores for step {at + 1}.\n" }
      continue
    }

    var now = copy real.flight
    if now.hour % 28 == 24 {
      return true_body(start, hours) + true_stop(now, "the winds are turning", real)
    }

    for _ in 0..4 {
      next = after_hour(now)
      row = layers[next.height / 1000]
      if next.position != now.position and row.has('?') {
        reason = "the wind at {row.cut(' ').0} m isn't known"
        return true_body(start, hours) + true_stop(now, reason, real)
      }

      hours.push(next)
      if next.ending is not none { return true_body(start, hours) + true_ending(next) }
      now = next
    }

    real.fly_watch()
    expect real.flight == now and real.track == start.track + hours.map(later => later.position)
    for sight in Sight.all {
      expect real.has_seen(sight)
        == (start.has_seen(sight) or hours.any(later => sees(later, sight)))
    }
  }

  panic("the winds turn in every seventh watch")
}

fn time_of(at: Flight) -> Text { "{((8 + at.hour) % 24).zero_pad(2)}:00" }

fn true_stop(now: Flight, reason: Str, ordered: Expedition) -> Text {
  stop = "The plot stops at {time_of(now)}: {reason}.\n"
  warned = warning_in(report.outlook(ordered.flight)) else return stop
  fate = if warned.is_of_edge { "OFF the chart" } else { "DOWN" }
  "{stop}With no more orders, she would be {fate} at {warned.time}.\n"
}

fn true_ending(end: Flight) -> Text {
  km = end.position.km_to(land.port_aurel)
  match end.ending {
    some(:arrived) => "She would reach the coast at {time_of(end)}, {km} km from Port Aurel.\n"
    some(:blown_away) => "She would be blown off the chart at {time_of(end)}.\n"
    else => "She would meet the ground in {end.position.terrain().title} at {time_of(end)}.\n"
  }
}

fn true_body(start: Expedition, hours: [Flight]) -> Text {
  end = hours.last() else return ""
  shown = hours.filter(later => later.hour % 4 == 0 or later == end)
  lost = end.total_lost_at_ceiling - start.flight.total_lost_at_ceiling
  true_chart(start, hours)
    + "{logbook.text(start).lines()[0]}\n"
    + shown.map(logbook.figures).join("")
    + (if lost == 0 { "" } else { "She would lose {lost} m3 at the ceiling.\n" })
    + true_wonders(start, hours)
}

fn true_chart(start: Expedition, hours: [Flight]) -> Text {
  var picture = map.text(start).lines()[..17].map(line => copy line.bytes)
  for later in hours.filter(later => later.position.is_on_chart()) {
    edit symbol = picture[15 - later.position.north / 80][1 + later.position.east / 50]
    if not "@P?*".bytes.has(symbol) { symbol = 'x' }
  }

  picture.map(row => "{row.utf8_lossy()}\n").join("")
}

fn is_in_range(at: Flight, sight: Sight) -> Bool { at.position.km_to(sight.position()) <= 100 }

fn sees(at: Flight, sight: Sight) -> Bool {
  is_in_range(at, sight) and (sight.glows or 5 <= (8 + at.hour) % 24 < 20)
}

fn true_wonders(start: Expedition, hours: [Flight]) -> Text {
  var told = Sight.all.filter(sight => start.has_seen(sight)), lines = ""
  for now in hours {
    for sight in Sight.all {
      if told.has(sight) { continue }
      if sees(now, sight) {
        lines.add("A wonder would be seen at {time_of(now)}.\n")
        told.push(sight)
      } else if is_in_range(now, sight) and not hours.any(later => sees(later, sight)) {
        lines.add("A wonder would be near at {time_of(now)}, but it needs daylight.\n")
        told.push(sight)
      }
    }
  }

  lines
}

fn any_step(edit rng: random.Rng) -> Step {
  match rng.below(8) {
    0 => :order(:jettison(Item.all[rng.below(Item.all.size)]))
    1 | 2 => :order(:drop_sand(1 + rng.below(90)))
    3 => :order(:vent(1 + rng.below(60)))
    else => :wait
  }
}

// Plots three plans at each moment of a whole game, and returns the replies.
fn check_plots(seed: u32) -> List<Text> {
  var rng = random.new(seed), replies = List<Text>()
  for moment in moments_aloft(seed) {
    for size in [0, 2, 9] {
      plan = List.filled_by(size, _ => any_step(edit rng))
      shown = text(moment, plan)
      expect shown == true_plot(moment, plan)
      expect shown.lines().all(line => 0 < line.size <= 80)
      replies.push(shown)
    }
  }

  replies
}

test "what's plotted comes true, in every kind of reply" {
  replies = usual_seeds.flat_map(check_plots)
  kinds = [
    "the stores",
    "would lose",
    "be seen",
    "needs daylight",
    "the coast",
    "the ground",
    "off the chart",
    "turning.\nWith no more orders, she would be DOWN",
    "turning.\nWith no more orders, she would be OFF",
    "known.\nWith no more orders, she would be DOWN",
    "known.\nWith no more orders, she would be OFF",
  ]
  for kind in kinds { expect replies.any(shown => shown.contains(kind)) }
  expect replies.any(shown => shown.count("A wonder") > 1)
}

test "what's plotted comes true in any weather" (seed: u32) { _ = check_plots(seed) }

test "a crossing goes just the same with a plot before every line" {
  plan = each("plot", "plot drop furs, drop 40, wait, vent 9", "plot drop 301", "plot test")
  var plain = Game(141), curious = Game(141)
  for line in "{to_the_last_day},w,w,w,w,w,w".split(',') {
    _ = curious.respond(plan)
    expect curious.respond(line) == plain.respond(line)
  }

  expect curious.is_over()
}

// Whether two launches have the same winds in the table, and the same sky for the day.
fn look_alike(one: Expedition, other: Expedition) -> Bool {
  one.flight.weather.sky(0) == other.flight.weather.sky(0)
    and Layer.all.all(layer => one.known_wind(layer) == other.known_wind(layer))
}

test "apart from its DOWN or OFF line, a plot reads the same in weathers that look alike" (
  plan: List<Step>,
) {
  launches = List.filled_by(200, seed => Expedition.start(u32(seed)))
  var pairs = 0
  for at, one in launches {
    for other in launches[..at] {
      if not look_alike(one, other) { continue }

      // The vent keeps her in the one wind that's known, for a longer plot.
      for steps in [plan, [Step.order(:vent(19))] + plan] {
        expect text(one, steps).cut_text("With no more").0
          == text(other, steps).cut_text("With no more").0
      }

      pairs += 1
    }
  }

  expect pairs >= 20
}

test "wonders are told in the order of their hours, even going west" {
  hours = [
    floating(1, Sight.stone_fleet.position(), 1500, hour: 3),
    floating(1, Sight.drowned_city.position(), 1500, hour: 18),
  ]
  expect encounters(Expedition.start(1), hours)
    == [Encounter { hour: 3, is_seen: true }, Encounter { hour: 18, is_seen: false }]
}
