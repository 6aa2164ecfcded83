// The closing pages, for each way that a game can end.
import ./game { Game }
import ./typing { closing_pages }

const to_the_fens = "t,d 1,w,d 2,w,d 22,w,d 15,w,d 6,w,w,w,t,d 111,w,d 30,w,d 22,w,v 64,w,v 26,w,"
  + "v 21,w,w,t,w,d 20,w,d 5,w,w,d 24,w,d 10,w,w,t,d anchor,d 28,w,d 4,w,w,w,w,w,w"

test "a crossing ends with the log, the map, the picnic and a score" {
  reply = closing_pages(1, "{to_the_fens},t,v 3,w")
  expect reply.contains("The anchor went overboard (30 kg).")
  expect reply.contains("*ooooooo@##")
  expect reply.contains("she drags through three hedges, and Orrowen is crossed! The band from")
  expect reply.contains("You open the picnic basket")
  expect reply.ends_with(
    "2,737 km flown east 273 3 of 7 wonders seen 150 the crossing 300 "
      + "6 of 7 belongings kept 150 landing at Port Aurel 200 SCORE 1,073"
  )
}

test "a picnic basket that went overboard is missed" {
  reply = closing_pages(1, "{to_the_fens},drop picnic,v 14,w")
  expect reply.contains("a goat is eating a plum cake")
  expect reply.contains("5 of 7 belongings kept 125")
}

test "coming down short scores only for distance and wonders" {
  reply = closing_pages(1, "vent 100,wait")
  expect reply.contains("She comes down in the Barley Downs")
  expect reply.ends_with("0 km flown east 0 0 of 7 wonders seen 0 SCORE 0")
}

test "every line of a drift off the chart fits a terminal" {
  var game = Game(u32(each(0..20)))
  _ = game.respond("drop 120")
  while not game.is_over() {
    expect game.respond("wait").lines().all(line => line.size <= 80)
  }
}
