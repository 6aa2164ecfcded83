// A `wait` with a count: what it tells, and where it stops.
import ./calendar
import ./game { Game, expedition_in, game_at }
import ./map
import ./rambles { moments_aloft, usual_seeds }
import ./typing { closing_pages, played, reply_to, unknown_layers, unwrapped }

const to_the_teeth = "test,drop 100,wait 3,drop 55,wait 6,drop 62,wait 6"

// The heading of each report in a reply, as far as its hour.
fn reports_in(reply: Str) -> List<Str> {
  reply.lines().filter(line => line.starts_with("== Day")).map(line => line[3..15])
}

fn expect_paragraphs(text: Str, openings: [Str]) {
  paragraphs = text.trim().split_text("\n\n").list()
  expect paragraphs.size == openings.size
  for at, opening in openings { expect paragraphs[at].starts_with(opening) }
}

// What a long wait should leave and print, pieced together from the replies to plain waits.
fn plain_waits(take game: Game, count: Int) -> (Game, Text) {
  was_warned = game.respond("look").contains("WARNING")
  var news = "", report = ""
  for _ in 0..count {
    reply = game.respond("wait")
    if game.is_over() {
      chart = map.text(expedition_in(game)) + "\n"
      (log, some(rest)) = reply.cut_text(chart) else panic("there's no map")
      return (game, log + chart + news + rest)
    }

    (told, some(rest)) = reply[1..].cut_text("== Day") else panic("there's no report")
    news.add(told)
    report = "== Day{rest}"
    if report.contains("WARNING") and not was_warned { break }
  }

  (game, "\n" + news + report)
}

fn check_long_waits(seed: u32) {
  for at, moment in moments_aloft(seed) {
    count = 1 + (at + seed) % 6
    var game = game_at(moment)
    (expected_game, expected_reply) = plain_waits(game, count)
    expect game.respond("wait {count}") == expected_reply
    expect game == expected_game
  }
}

test "a long wait leaves the same game as plain waits, and tells all their news once" {
  check_long_waits(each(usual_seeds))
}

test "a long wait is as good as plain waits in any weather" (seed: u32) { check_long_waits(seed) }

test "a count that's turned down takes no time, and `wait 1` is `wait`" {
  word = each("wait", "w")
  var game = Game(1)
  for rest in ["0", "7", "-1", "two", "1.5", "2 3", "99999999999999999999999"] {
    expect game.respond("{word} {rest}") == "Wait how long? Give 1 to 6 watches (wait 3).\n"
  }

  for line in ["plot wait 2", "plot w 1"] {
    expect game.respond(line)
      == "A plan is drop, vent and wait, with commas between (plot drop 10, wait, vent 5).\n"
  }

  expect reports_in(game.respond("look")) == ["Day 1, 08:00"]
  expect game.respond("wait 1") == reply_to(1, "wait")
}

test "the word `the` is ignored before a count" {
  reply = reply_to(1, "wait the 2")
  expect reply == reply_to(1, "wait 2")
  expect reports_in(reply) == ["Day 1, 16:00"] and reply.contains("Height 1,122 m")
}

test "six watches with no news read like the last of six plain waits, and fill the log" {
  reply = reply_to(1, "test,drop 30,wait 6")
  expect reply == reply_to(1, "test,drop 30,w,w,w,w,w,w")
  expect reply.starts_with("\n== Day 2, 08:00: the forenoon watch, clear ==\nHeight 1,240 m")
  expect reply.contains("Gas 1,133 m3.")

  rows = reply_to(1, "test,drop 30,wait 6,log").lines()[3..].join("\n")
  expect rows.lines().size == 6 and reply_to(1, "test,drop 30,plot").contains(rows)
}

test "a wonder from the middle of a long wait is told once, and turned winds are forgotten" {
  reply = reply_to(1, "test,drop 51,W 3,vent 20,w 4")
  expect reply.count("You sight the Chalk Hare!") == 1
  expect reports_in(reply) == ["Day 2, 12:00"] and reply.contains("Height 1,708 m")
  expect unknown_layers(reply) == [4000, 3000, 2000]
}

test "the winds that she climbs through in a long wait are learned" {
  reply = reply_to(1, "drop 102,wait 2")
  expect reports_in(reply) == ["Day 1, 16:00"] and reply.contains("Height 3,162 m")
  expect unknown_layers(reply) == [4000]
}

test "a long wait tells each watch's news in order, with a line for each loss at the ceiling" {
  reply = reply_to(141, to_the_teeth)
  expect reports_in(reply) == ["Day 3, 20:00"]
  expect_paragraphs(reply.cut_text("== Day").0, [
    "The Glass Desert begins",
    "You sight the Stone Fleet!",
    "Bram has had to vent 7 m3 at her ceiling of 4,900 m.",
    "Goat bells.",
    "The Sawtooth Range slides",
    "Bram has had to vent 1 m3 at her ceiling of 4,900 m.",
    "You are over the White Teeth.",
  ])
}

test "a long wait ends with the flight, and all its news follows the log and the map" {
  var game = played(141, to_the_teeth)
  reply = game.respond("wait 6")
  (log, rest) = reply.cut_text(map.text(expedition_in(game)))
  expect reports_in(reply).is_empty() and expedition_in(game).flight.hour == 60 + 5 * 4
  expect log.starts_with("\n== The log") and log.contains("\n  4  16:00 ")
  expect_paragraphs(rest else panic("there's no map"), [
    "The mountains are behind you!",
    "Gulls,",
    "You pull the rip line",
    "  2,",
  ])

  expect reply.words().list().last_items(2) == ["SCORE", "794"]
}

test "a long wait stops before nightfall if the night's cooling would bring her down" {
  reply = reply_to(2, "wait {each(2..=6)}")
  expect reports_in(reply) == ["Day 1, 16:00"] and reply == reply_to(2, "wait,wait")
  expect reply.contains("The night's cooling will bring her down in the Barley Downs at 04:00.")
}

test "a long wait stops at 16:00 for any other danger in the night" {
  (seed, lines, evening, danger) = each(
    (u32(14), "drop 120,wait 6,wait 6,wait 6,wait 6", "Day 4, 16:00", "She will strike"),
    (u32(13), "drop 120,wait 6,wait 6,wait 6", "Day 3, 16:00", "She will be blown off the chart"),
  )
  reply = reply_to(seed, lines)
  expect reports_in(reply) == [evening] and reply.contains(danger)
}

test "a warning that the player has had doesn't stop a long wait" {
  expect reports_in(reply_to(2, "wait 6,wait 2")) == ["Day 2, 00:00"]
  expect closing_pages(2, "wait 6,wait 6").contains("She comes down")

  // This one is given at noon, and again at 16:00.
  expect reply_to(13, "vent 47,wait").contains("WARNING")
  expect closing_pages(13, "vent 47,wait,wait 6").contains("She comes down")
}

test "a long wait stops for a warning of the daytime, and the next one flies on" {
  reply = reply_to(4, "drop 120,wait 2,wait 6")
  expect reports_in(reply) == ["Day 2, 08:00"] and reply.contains("Height 3,020 m")
  expect reply.contains("WARNING: She will be blown off the chart at 13:00.")
  expect reply == reply_to(4, "drop 120,wait 2,wait 4") and reply == reply_to(4, "drop 120,wait 6")

  end = closing_pages(4, "drop 120,wait 2,wait 6,wait 6")
  expect end.contains(" 2 13:00 ") and end.contains("The last of the chart slides away.")
  expect end.ends_with("SCORE 42")
}

test "a long wait stops at 04:00 for mountains that she would strike in the morning" {
  reply = reply_to(114, "drop 30,wait 6,wait 6,wait 6,wait 6,drop 42,wait 6")
  expect reports_in(reply) == ["Day 5, 04:00"] and reply.contains("Height 1,006 m")

  said = unwrapped(reply)
  expect said.contains("She will strike the Sawtooth Range at 09:00. Dropping 76 kg of sand")
}

test "a long wait stops at noon, while there's still time to clear the peaks" {
  earlier = "drop 105,wait 6,wait 6,wait 6,wait 6"
  reply = reply_to(91, "{earlier},wait 6")
  expect reports_in(reply) == ["Day 5, 12:00"] and reply == reply_to(91, "{earlier},wait")

  said = unwrapped(reply)
  expect said.contains("She will strike the White Teeth at 17:00. Dropping 35 kg of sand")
}

test "a crew that only waits is never lost in the night without a warning by 16:00" {
  seed = each(usual_seeds)
  for at, moment in moments_aloft(seed) {
    if not (8 <= calendar.time_of_day(moment.flight.hour) <= 16) { continue }

    var game = game_at(moment)
    var reply = game.respond("look"), warned_at = List<Int>()
    while not game.is_over() {
      if reply.contains("WARNING") { warned_at.push(expedition_in(game).flight.hour) }
      reply = game.respond("wait {2 + (at + seed) % 5}")
    }

    // Hours are counted from 08:00, so 16:00 is hour 8 of each day, and the next 08:00 is hour 24.
    end = expedition_in(game).flight
    evening = (end.hour - 1) / 24 * 24 + 8
    if end.ending != :arrived and end.hour > evening {
      expect warned_at.any(hour => hour <= evening)
    }
  }
}

test "a crew that waits with no warning is never lost before it's given one" {
  seed = each(usual_seeds)
  for at, moment in moments_aloft(seed) {
    var game = game_at(moment)
    var reply = game.respond("look")
    while not game.is_over() and not reply.contains("WARNING") {
      reply = game.respond("wait {2 + (at + seed) % 5}")
    }

    expect expedition_in(game).flight.ending is none | some(:arrived)
  }
}
