import ./game { Game }

// The game once these orders have been typed, one to a line.
fn played(seed: u32, orders: Str) -> Game {
  var game = Game(seed)
  for line in orders.split(',') { _ = game.respond(line) }
  game
}

fn reply(seed: u32, orders: Str, line: Str) -> List<Text> {
  var game = played(seed, orders)
  game.respond(line).lines().map(printed => "{printed}")
}

test "a plot stops where a wind isn't known" {
  expect reply(1, "", "plot").last()
    == "The plot stops at 09:00: the wind at 1,000-1,999 m isn't known."
}

test "a plot ends where she would meet the ground" {
  expect reply(1, "", "plot vent 19").last()
    == "She would meet the ground in the Outer Sea at 01:00."
}

test "a plot ends where she would leave the chart" {
  expect reply(10, "test", "plot drop 200").last() == "She would be blown off the chart at 01:00."
}

const to_the_last_day = "test,drop 100,w,w,w,drop 55,w,w,w,w,w,w,drop 62,w,w,w,w,w"

test "a plot reaches the coast, though the winds are about to turn" {
  expect reply(141, to_the_last_day, "plot").last()
    == "She would reach the coast at 16:00, 277 km from Port Aurel."
}

test "a step is only refused if the plot gets as far as that" {
  plan = "plot drop 200, wait, drop 101"
  expect reply(1, "", plan) == ["The plot stops at 08:00: the wind at 1,000-1,999 m isn't known."]
  expect reply(1, "test", plan) == ["She wouldn't have the stores for step 3."]
}

test "any other step turns the whole plan down" {
  plan = each("plot test", "plot drop 10,", "plot drop 0", "plot vent 100, wait, map")
  expect reply(1, each("", "test"), plan)
    == ["A plan is drop, vent and wait, with commas between (plot drop 10, wait, vent 5)."]
}

test "while the winds turn nothing is plotted, but the navigator still warns of the ground" {
  day = "test,drop 30,w,w,w,w,w,w"
  stop = "The plot stops at 08:00: the winds are turning."
  expect reply(1, day, "plot") == [stop]
  expect reply(1, day, "plot vent 100")
    == [stop, "With no more orders, she would be DOWN at 10:00."]
}

test "the DOWN line reckons with a wind that isn't known" {
  expect reply(20, "w, w, t, w, d 47, w, w, w, w", "plot vent 100") == [
    "The plot stops at 12:00: the wind at 1,000-1,999 m isn't known.",
    "With no more orders, she would be DOWN at 15:00.",
  ]
}
