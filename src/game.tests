import ./load { Item }
import ./rambles { moments_aloft, usual_seeds }
import ./calendar
import ./typing { closing_pages, played, reply_to, unknown_layers, unwrapped }

// A game that has got as far as this, for tests outside this module.
pub fn game_at(moment: Expedition) -> Game { Game { expedition: moment } }

pub fn expedition_in(game: Game) -> read Expedition { game.expedition }

type Amount = Int where 1 <= it <= 120

// `wait_again` is a second `wait`, so that generated games fly twice as often between their orders.
type Step = drop(Amount) | jettison(Item) | vent(Amount) | release | wait | wait_again | say(Text)

fn Step.line(self) -> Text {
  match self {
    :drop(kg) => "drop {kg}"
    :jettison(item) => "drop {item.name}"
    :vent(volume) => "vent {volume}"
    :release => "test"
    :wait | :wait_again => "wait"
    :say(text) => text
  }
}

// Reads the number out of a line such as "  wicker car   85 kg".
fn listed_kg(line: Str) -> Int {
  [.., kg, "kg"] = line.words().list() else panic("not a line of the load")
  kg.replace(",", "").to_int() else panic("not a weight")
}

test "the printed load adds up, and is lighter by just what went over" (
  seed: u32,
  steps: List<Step>,
) {
  var game = Game(seed), expected = 1102
  for step in steps {
    reply = game.respond(step.line())
    if game.is_over() { return }
    if reply.starts_with("You pour") { expected -= listed_kg(reply.cut_text(" of sand").0) }
    if step is :jettison(item) and not reply.contains("already") { expected -= item.kg }
    if reply.starts_with("A test balloon wobbles") { expected -= 1 }
    if step is :say(_) { expected = game.expedition.flight.load.kg() }

    weights = game.respond("load").lines().map(listed_kg)
    expect weights.last() == expected
    expect weights[..weights.size - 1].sum() == expected
  }
}

test "the evening report warns just when the night would end the flight" (
  seed: u32,
  dropped: Amount,
) {
  var game = Game(seed)
  _ = game.respond("drop {dropped}")
  while not game.is_over() {
    shown = game.respond("wait")
    if not shown.contains("16:00: the evening watch") { continue }

    var night = copy game
    for _ in 0..4 {
      if not night.is_over() { _ = night.respond("wait") }
    }

    is_lost = night.expedition.flight.ending is some(:grounded | :blown_away)
    expect shown.contains("WARNING") == is_lost
    expect shown.contains("The cooling won't bring her down") == not is_lost
  }
}

test "each reply describes the flight as it is after the line, and not as it was" {
  for moment in moments_aloft(each(usual_seeds[..12])) {
    var game = Game { expedition: moment }
    expect game.respond("look") == report.status(moment)
    expect game.respond("load") == report.load_list(moment.flight.load)
    expect game.respond("log") == logbook.text(moment)
    expect game.respond("map") == map.text(moment)

    vented = game.respond("vent 12")
    now = game.expedition.flight
    expect vented
      == "Bram hauls on the valve line, and 12 m3 of gas sighs out.\n"
        + report.stores(now)
        + report.outlook(now)

    flown = game.respond("wait")
    if not game.is_over() {
      expect flown.ends_with(report.status(game.expedition) + prompt)
    }
  }
}

test "every kind of order that's carried out is followed by the new outlook" {
  line = each("drop 9", "drop stove", "vent 9", "test")
  var game = played(1, "drop 20,wait,wait,vent 80")
  reply = game.respond(line)
  expect reply.contains("WARNING") and reply.ends_with(report.outlook(game.expedition.flight))
}

test "an order given after the evening report brings its own warning" {
  var game = played(1, "drop 20,wait")
  expect not game.respond("wait").contains("WARNING")
  expect game.respond("vent 55").contains("WARNING: The night's cooling will bring her down")
  expect not game.respond("drop 55").contains("WARNING")
}

test "sand that only puts off the night's cooling isn't said to prevent it" {
  var game = Game(13)
  _ = game.respond("vent 47")
  noon = game.respond("wait")
  expect noon.contains("The night's cooling will bring her down in the Barley Downs at 18:00.")

  _ = game.respond("drop 19")
  evening = game.respond("wait")
  expect evening.contains("The night's cooling will bring her down in the Barley Downs at 21:00.")
  expect noon.contains("Dropping 19 kg of sand would keep her safe until 20:00.")
}

test "an order that can't be carried out spends nothing" {
  (line, reply) = each(
    ("drop 301", "You have 300 kg of sand."),
    ("vent 1146", "The envelope holds only 1,145 m3."),
    ("drop -5", "Drop what?"),
    ("fly to the moon", "The crew doesn't know"),
  )
  var game = Game(1)
  expect game.respond(line).starts_with(reply)
  expect game.expedition.flight == Game(1).expedition.flight
}

test "a test balloon isn't spent on winds that are known" {
  var game = Game(1)
  expect game.opening().count("km/h") == 1
  expect game.respond("test").count("km/h") == 5
  expect game.respond("test") == story.nothing_to_learn
  expect game.expedition.flight.load.test_balloons == 7
}

test "with no test balloons left, the crew isn't told that it keeps one" {
  var expedition = Expedition.start(1)
  for _ in 0..8 { expedition.obey(:release_test_balloon) }
  var game = Game { expedition }
  expect game.respond("test") == "The test balloons are all gone.\n"
}

test "gas that goes at the ceiling is in the news and the log" {
  expect not reply_to(1, "drop 300,wait").contains("ceiling")
  expect reply_to(1, "drop 300,wait,wait")
    .starts_with("\nBram has had to vent 112 m3 at her ceiling of 4,900 m.\n")

  [_, launch, _, noon, evening, remark] = reply_to(1, "drop 300,wait,wait,log").lines() else {
    panic("the log should have three rows and two remarks")
  }

  expect launch.contains(" 1,145 ") and noon.contains(" 1,143 ") and evening.contains(" 1,029 ")
  expect remark.trim() == "Lost 112 m3 at the ceiling."
}

test "without the furs, the news names the lower ceiling" {
  shown = reply_to(1, "drop furs,drop 150,wait,wait")
  expect shown.starts_with("\nBram has had to vent 52 m3 at her ceiling of 3,500 m.\n")
  expect shown.contains("Gas 1,089 m3.")
}

test "gas that goes at the ceiling in the flight's last watch is told of too" {
  shown = reply_to(38, "drop 200,w,w,w,w,w,drop furs,w")
  expect shown.contains("Lost 52 m3 at the ceiling.\n\n+---")
  expect shown.contains(
    "\nBram has had to vent 52 m3 at her ceiling of 3,500 m.\n\nThe last of the chart"
  )
}

test "nothing is said of a ceiling that she hasn't met" {
  expect not reply_to(1, each("wait", "wait,wait", "wait,wait,log")).contains("ceiling")
}

test "help gives both ceilings, and says that gas is lost there" {
  said = unwrapped(reply_to(1, "help"))
  expect said.contains("ceiling is 4,900 m, or 3,500 m without the furs. Gas is lost there")
}

test "help says that test balloons aren't ballast, and fits a terminal" {
  said = reply_to(1, "help")
  expect said.contains("Test balloons aren't ballast")
  expect said.lines().all(line => line.size <= 80)
}

test "help explains plot, p and the x, and the prompt lists plot after wait" {
  said = unwrapped(reply_to(1, "help"))
  expect said.contains("plot try a plan on paper, as in plot drop 10, wait, vent 5")
  expect said.contains("w, p, l and m are short for drop, vent, test, wait, plot, look and map.")
  expect said.contains("An x on its chart is her place after each hour.")
  expect reply_to(1, "") == "Your orders? (drop, vent, test, wait, plot, map, load, log, help)\n"
}

test "help explains the count of a wait, and when it ends early" {
  said = unwrapped(reply_to(1, "help"))
  expect said.contains("wait 3 fly three watches, or any number from 1 to 6")
  expect said.contains("If it began with no warning, it stops as soon as there's one.")
  expect said.contains("A wait in a plan takes no count.")
}

test "the news begins with all the gas that went in the watch, beyond what seeped away" {
  for moment in moments_aloft(each(usual_seeds)) {
    var game = Game { expedition: moment }
    reply = game.respond("wait")
    (start, end) = (moment.flight, game.expedition.flight)
    lost = start.gas - end.gas - (end.hour - start.hour) / 2
    ceiling = if start.load.has(:furs) { "4,900" } else { "3,500" }

    // At the end of the flight, the news follows the log and the map.
    news = reply.cut_text(map.text(game.expedition)).1 else reply
    if lost > 0 {
      expect news.starts_with("\nBram has had to vent {lost} m3 at her ceiling of {ceiling} m.\n")
    } else {
      expect not news.contains("ceiling")
    }

    expect reply.lines().all(line => line.size <= 80)
  }
}

test "six watches with no news read like the last of six plain waits, and fill the log" {
  reply = reply_to(1, "test,drop 30,wait 6")
  expect reply == reply_to(1, "test,drop 30,w,w,w,w,w,w")
  expect reply.starts_with("\n== Day 2, 08:00: the forenoon watch, clear ==\nHeight 1,240 m")
  expect reply.contains("Gas 1,133 m3.")

  rows = reply_to(1, "test,drop 30,wait 6,log").lines()[3..].join("\n")
  expect rows.lines().size == 6 and reply_to(1, "test,drop 30,plot").contains(rows)
}

// The heading of each report in a reply, as far as its hour.
fn reports_in(reply: Str) -> List<Str> {
  reply.lines().filter(line => line.starts_with("== Day")).map(line => line[3..15])
}

test "a wonder from the middle of a long wait is told once, and turned winds are forgotten" {
  reply = reply_to(1, "test,drop 51,W 3,vent 20,w 4")
  expect reply.count("You sight the Chalk Hare!") == 1
  expect reports_in(reply) == ["Day 2, 12:00"] and reply.contains("Height 1,708 m")
  expect unknown_layers(reply) == [4000, 3000, 2000]
}

test "the winds that she climbs through in a long wait are learned" {
  reply = reply_to(1, "drop 102,wait 2")
  expect reports_in(reply) == ["Day 1, 16:00"] and reply.contains("Height 3,162 m")
  expect unknown_layers(reply) == [4000]
}

fn expect_paragraphs(text: Str, openings: [Str]) {
  paragraphs = text.trim().split_text("\n\n").list()
  expect paragraphs.size == openings.size
  for at, opening in openings { expect paragraphs[at].starts_with(opening) }
}

const to_the_teeth = "test,drop 100,wait 3,drop 55,wait 6,drop 62,wait 6"

test "a long wait tells each watch's news in order, with a line for each loss at the ceiling" {
  reply = reply_to(141, to_the_teeth)
  expect reports_in(reply) == ["Day 3, 20:00"]
  expect_paragraphs(reply.cut_text("== Day").0, [
    "The Glass Desert begins",
    "You sight the Stone Fleet!",
    "Bram has had to vent 7 m3 at her ceiling of 4,900 m.",
    "Goat bells.",
    "The Sawtooth Range slides",
    "Bram has had to vent 1 m3 at her ceiling of 4,900 m.",
    "You are over the White Teeth.",
  ])
}

test "a long wait ends with the flight, and all its news follows the log and the map" {
  var game = played(141, to_the_teeth)
  reply = game.respond("wait 6")
  (log, rest) = reply.cut_text(map.text(game.expedition))
  expect reports_in(reply).is_empty() and game.expedition.flight.hour == 60 + 5 * 4
  expect log.starts_with("\n== The log") and log.contains("\n  4  16:00 ")
  expect_paragraphs(rest else panic("there's no map"), [
    "The mountains are behind you!",
    "Gulls,",
    "You pull the rip line",
    "  2,",
  ])

  expect reply.words().list().last_items(2) == ["SCORE", "794"]
}

test "a count that's turned down takes no time, and `wait 1` is `wait`" {
  word = each("wait", "w")
  var game = Game(1)
  for rest in ["0", "7", "-1", "two", "1.5", "2 3", "99999999999999999999999"] {
    expect game.respond("{word} {rest}") == "Wait how long? Give 1 to 6 watches (wait 3).\n"
  }

  for line in ["plot wait 2", "plot w 1"] {
    expect game.respond(line)
      == "A plan is drop, vent and wait, with commas between (plot drop 10, wait, vent 5).\n"
  }

  expect reports_in(game.respond("look")) == ["Day 1, 08:00"]
  expect game.respond("wait 1") == reply_to(1, "wait")
}

test "a long wait stops before nightfall if the night's cooling would bring her down" {
  reply = reply_to(2, "wait {each(2..=6)}")
  expect reports_in(reply) == ["Day 1, 16:00"] and reply == reply_to(2, "wait,wait")
  expect reply.contains("The night's cooling will bring her down in the Barley Downs at 04:00.")
}

test "a long wait stops at 16:00 for any other danger in the night" {
  (seed, lines, evening, danger) = each(
    (u32(14), "drop 120,wait 6,wait 6,wait 6,wait 6", "Day 4, 16:00", "She will strike"),
    (u32(13), "drop 120,wait 6,wait 6,wait 6", "Day 3, 16:00", "She will be blown off the chart"),
  )
  reply = reply_to(seed, lines)
  expect reports_in(reply) == [evening] and reply.contains(danger)
}

test "a warning that the player has had doesn't stop a long wait" {
  expect reports_in(reply_to(2, "wait 6,wait 2")) == ["Day 2, 00:00"]
  expect closing_pages(2, "wait 6,wait 6").contains("She comes down")

  // This one is given at noon, and again at 16:00.
  expect reply_to(13, "vent 47,wait").contains("WARNING")
  expect closing_pages(13, "vent 47,wait,wait 6").contains("She comes down")
}

test "a long wait stops for a warning of the daytime, and the next one flies on" {
  reply = reply_to(4, "drop 120,wait 2,wait 6")
  expect reports_in(reply) == ["Day 2, 08:00"] and reply.contains("Height 3,020 m")
  expect reply.contains("WARNING: She will be blown off the chart at 13:00.")
  expect reply == reply_to(4, "drop 120,wait 2,wait 4") and reply == reply_to(4, "drop 120,wait 6")

  end = closing_pages(4, "drop 120,wait 2,wait 6,wait 6")
  expect end.contains(" 2 13:00 ") and end.contains("The last of the chart slides away.")
  expect end.ends_with("SCORE 42")
}

test "a long wait stops at 04:00 for mountains that she would strike in the morning" {
  reply = reply_to(114, "drop 30,wait 6,wait 6,wait 6,wait 6,drop 42,wait 6")
  expect reports_in(reply) == ["Day 5, 04:00"] and reply.contains("Height 1,006 m")

  said = unwrapped(reply)
  expect said.contains("She will strike the Sawtooth Range at 09:00. Dropping 76 kg of sand")
}

test "a long wait stops at noon, while there's still time to clear the peaks" {
  earlier = "drop 105,wait 6,wait 6,wait 6,wait 6"
  reply = reply_to(91, "{earlier},wait 6")
  expect reports_in(reply) == ["Day 5, 12:00"] and reply == reply_to(91, "{earlier},wait")

  said = unwrapped(reply)
  expect said.contains("She will strike the White Teeth at 17:00. Dropping 35 kg of sand")
}

// What a long wait should leave and print, pieced together from the replies to plain waits.
fn plain_waits(take game: Game, count: Int) -> (Game, Text) {
  was_warned = game.respond("look").contains("WARNING")
  var news = "", report = ""
  for _ in 0..count {
    reply = game.respond("wait")
    if game.is_over() {
      chart = map.text(game.expedition) + "\n"
      (log, some(rest)) = reply.cut_text(chart) else panic("there's no map")
      return (game, log + chart + news + rest)
    }

    (told, some(rest)) = reply[1..].cut_text("== Day") else panic("there's no report")
    news.add(told)
    report = "== Day{rest}"
    if report.contains("WARNING") and not was_warned { break }
  }

  (game, "\n" + news + report)
}

fn check_long_waits(seed: u32) {
  for at, moment in moments_aloft(seed) {
    count = 1 + (at + seed) % 6
    var game = Game { expedition: moment }
    (expected_game, expected_reply) = plain_waits(game, count)
    expect game.respond("wait {count}") == expected_reply
    expect game == expected_game
  }
}

test "a long wait leaves the same game as plain waits, and tells all their news once" {
  check_long_waits(each(usual_seeds))
}

test "a long wait is as good as plain waits in any weather" (seed: u32) { check_long_waits(seed) }

test "a crew that only waits is never lost in the night without a warning by 16:00" {
  seed = each(usual_seeds)
  for at, moment in moments_aloft(seed) {
    if not (8 <= calendar.time_of_day(moment.flight.hour) <= 16) { continue }

    var game = Game { expedition: moment }
    var reply = game.respond("look"), warned_at = List<Int>()
    while not game.is_over() {
      if reply.contains("WARNING") { warned_at.push(game.expedition.flight.hour) }
      reply = game.respond("wait {2 + (at + seed) % 5}")
    }

    // Hours are counted from 08:00, so 16:00 is hour 8 of each day, and the next 08:00 is hour 24.
    end = game.expedition.flight
    evening = (end.hour - 1) / 24 * 24 + 8
    if end.ending != :arrived and end.hour > evening {
      expect warned_at.any(hour => hour <= evening)
    }
  }
}

test "a crew that waits with no warning is never lost before it's given one" {
  seed = each(usual_seeds)
  for at, moment in moments_aloft(seed) {
    var game = Game { expedition: moment }
    var reply = game.respond("look")
    while not game.is_over() and not reply.contains("WARNING") {
      reply = game.respond("wait {2 + (at + seed) % 5}")
    }

    expect game.expedition.flight.ending is none | some(:arrived)
  }
}

const to_the_fens = "t,d 1,w,d 2,w,d 22,w,d 15,w,d 6,w,w,w,t,d 111,w,d 30,w,d 22,w,v 64,w,v 26,w,"
  + "v 21,w,w,t,w,d 20,w,d 5,w,w,d 24,w,d 10,w,w,t,d anchor,d 28,w,d 4,w,w,w,w,w,w"

test "a crossing ends with the log, the map, the picnic and a score" {
  reply = closing_pages(1, "{to_the_fens},t,v 3,w")
  expect reply.contains("The anchor went overboard (30 kg).")
  expect reply.contains("*ooooooo@##")
  expect reply.contains("she drags through three hedges, and Orrowen is crossed! The band from")
  expect reply.contains("You open the picnic basket")
  expect reply.ends_with(
    "2,737 km flown east 273 3 of 7 wonders seen 150 the crossing 300 "
      + "6 of 7 belongings kept 150 landing at Port Aurel 200 SCORE 1,073"
  )
}

test "a picnic basket that went overboard is missed" {
  reply = closing_pages(1, "{to_the_fens},drop picnic,v 14,w")
  expect reply.contains("a goat is eating a plum cake")
  expect reply.contains("5 of 7 belongings kept 125")
}

test "coming down short scores only for distance and wonders" {
  reply = closing_pages(1, "vent 100,wait")
  expect reply.contains("She comes down in the Barley Downs")
  expect reply.ends_with("0 km flown east 0 0 of 7 wonders seen 0 SCORE 0")
}

test "every line of a drift off the chart fits a terminal" {
  var game = Game(u32(each(0..20)))
  _ = game.respond("drop 120")
  while not game.is_over() {
    expect game.respond("wait").lines().all(line => line.size <= 80)
  }
}
