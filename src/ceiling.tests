// What the news and the log say of gas that's lost at her ceiling.
import ./game { expedition_in, game_at }
import ./map
import ./rambles { moments_aloft, usual_seeds }
import ./typing { reply_to }

test "gas that goes at the ceiling is in the news and the log" {
  expect not reply_to(1, "drop 300,wait").contains("ceiling")
  expect reply_to(1, "drop 300,wait,wait")
    .starts_with("\nBram has had to vent 112 m3 at her ceiling of 4,900 m.\n")

  [_, launch, _, noon, evening, remark] = reply_to(1, "drop 300,wait,wait,log").lines() else {
    panic("the log should have three rows and two remarks")
  }

  expect launch.contains(" 1,145 ") and noon.contains(" 1,143 ") and evening.contains(" 1,029 ")
  expect remark.trim() == "Lost 112 m3 at the ceiling."
}

test "without the furs, the news names the lower ceiling" {
  shown = reply_to(1, "drop furs,drop 150,wait,wait")
  expect shown.starts_with("\nBram has had to vent 52 m3 at her ceiling of 3,500 m.\n")
  expect shown.contains("Gas 1,089 m3.")
}

test "gas that goes at the ceiling in the flight's last watch is told of too" {
  shown = reply_to(38, "drop 200,w,w,w,w,w,drop furs,w")
  expect shown.contains("Lost 52 m3 at the ceiling.\n\n+---")
  expect shown.contains(
    "\nBram has had to vent 52 m3 at her ceiling of 3,500 m.\n\nThe last of the chart"
  )
}

test "nothing is said of a ceiling that she hasn't met" {
  expect not reply_to(1, each("wait", "wait,wait", "wait,wait,log")).contains("ceiling")
}

test "the news begins with all the gas that went in the watch, beyond what seeped away" {
  for moment in moments_aloft(each(usual_seeds)) {
    var game = game_at(moment)
    reply = game.respond("wait")
    (start, end) = (moment.flight, expedition_in(game).flight)
    lost = start.gas - end.gas - (end.hour - start.hour) / 2
    ceiling = if start.load.has(:furs) { "4,900" } else { "3,500" }

    // At the end of the flight, the news follows the log and the map.
    news = reply.cut_text(map.text(expedition_in(game))).1 else reply
    if lost > 0 {
      expect news.starts_with("\nBram has had to vent {lost} m3 at her ceiling of {ceiling} m.\n")
    } else {
      expect not news.contains("ceiling")
    }

    expect reply.lines().all(line => line.size <= 80)
  }
}
