import ./game { game_at }
import ./rambles { moments_aloft, usual_seeds }
import ./report
import ./typing { advice_in, from_top_row, reply_to, row_at, unknown_layers, warning_in }

const down_line = "DOWN: with that order and no other, she would meet the ground at that hour."
const off_line = "OFF: with that order and no other, she would leave the chart at that hour."

// What to type for a row's order, if it gives one. To just wait takes no order, so there `look`
// shows the warning that she's left with.
fn line_for(row: Str) -> Text? {
  match advice_in(row).words().list() {
    ["just", "wait", ..] => "look"
    ["drop", kg, ..] => "drop {kg}"
    ["vent", volume, ..] => "vent {volume}"
    else => none
  }
}

// The mark that would foretell a reply's warning.
fn mark_for_warning(reply: Str) -> Text? {
  warned = try warning_in(reply)
  if warned.is_of_edge { "OFF at {warned.time}" } else { "DOWN at {warned.time}" }
}

// This goes by the printed words alone: it types each row's order, and reads the reply.
fn check_marks(seed: u32) {
  for moment in moments_aloft(seed) {
    shown = from_top_row(report.status(moment))
    for row in shown[..5] {
      var game = game_at(moment)
      mark = if line_for(row) is some(line) { mark_for_warning(game.respond(line)) } else { none }
      expect row.count("DOWN") + row.count("OFF") == if mark is none { 0 } else { 1 }
      if mark is some(words) { expect row.ends_with(" {words}") }
    }

    legend =
      [down_line, off_line].filter(line => shown[..5].any(row => row.contains(line.cut(':').0)))
    expect shown[5..5 + legend.size] == legend
    expect shown.count(line => line.contains("with that order")) == legend.size
  }
}

test "a row is marked just when its order would bring a warning, of that kind and at that hour" {
  check_marks(each(usual_seeds))
}

test "the marks agree with the warnings in any weather" (seed: u32) { check_marks(seed) }

test "the table marks a vent that would lose the game, before the gas is gone" {
  to_the_mountains = "w,d 112,w,w,v 28,w,t,w,d stove,w,d 26,w,v 69,w,d 60,w,v 39,w,w,v 4,w,d furs,"
    + "w,w,d 59,w,w,d 13,w,w,d mail,w,w,w"
  expect reply_to(2015, "{to_the_mountains},vent 109").contains("Sand alone won't")

  shown = reply_to(2015, to_the_mountains)
  expect row_at(shown, 3000).ends_with("  drop 8")
  expect from_top_row(shown)[2..6] == [
    "   2,000-2,999  ?              vent 13 DOWN at 03:00",
    "   1,000-1,999  ?              vent 63 DOWN at 00:00",
    "         0-999  ?              vent 109 (takes two watches) DOWN at 00:00",
    down_line,
  ]
}

test "just waiting is marked when the night would bring her down" {
  shown = reply_to(2, "wait,wait")
  expect row_at(shown, 0).ends_with("  just wait DOWN at 04:00")
  expect row_at(shown, 1000).ends_with("  drop 27")
}

test "a table whose orders are all safe says nothing of coming down" {
  shown = reply_to(1, "wait,wait")
  expect row_at(shown, 0).ends_with("  just wait")
  expect not shown.contains("DOWN")
}

test "the table marks a drop that would take her off the chart, before the sand is gone" {
  expect reply_to(13, "wait,wait,drop 27").contains("blown off the chart at 21:00.")

  shown = reply_to(13, "wait,wait")
  expect not shown.contains("WARNING") and not shown.contains("DOWN")
  expect row_at(shown, 1000).ends_with("  drop 27 OFF at 21:00") and shown.count(" OFF at ") == 1
  expect from_top_row(shown)[5] == off_line
}

test "a wind that isn't known can earn an OFF mark, whose line follows the DOWN line" {
  shown = reply_to(5, "wait,wait")
  expect from_top_row(shown)[..5].map(advice_in) == [
    "drop 199 (takes two watches)",
    "drop 127",
    "drop 77 OFF at 07:00",
    "drop 27 OFF at 21:00",
    "just wait DOWN at 04:00",
  ]
  expect unknown_layers(shown) == [4000, 3000, 2000]
  expect from_top_row(shown)[5..7] == [down_line, off_line]
}

test "the OFF line comes before the news that the winds are turning" {
  shown = reply_to(4, "drop 120,wait 2,wait 6")
  expect row_at(shown, 3000).ends_with("  drop 2 OFF at 13:00") and shown.count(" OFF at ") == 1
  expect not shown.contains("DOWN") and from_top_row(shown)[5] == off_line
  expect from_top_row(shown)[6].starts_with("The glass is moving")
}

test "an order that only just does is marked like any other" {
  shown = reply_to(1, "drop 300,vent 325,wait,wait")
  expect row_at(shown, 0).ends_with("  just wait (only just) DOWN at 00:00")
}

test "a row may name a layer that she only falls through, and its mark tells of the danger" {
  falling = reply_to(1, "drop 125,wait,vent 350,look")
  expect row_at(falling, 0).ends_with("  just wait (only just) DOWN at 18:00")
  expect row_at(falling, 1000).ends_with("  lose 235 kg (more than the sand)")

  later = reply_to(1, "drop 125,wait,vent 350,look,wait")
  expect later.contains("Height 860 m")
  expect row_at(later, 0).ends_with("  lose 205 kg (more than the sand)")
}
