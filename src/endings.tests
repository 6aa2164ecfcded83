// The closing pages, for each way that a game can end.
import ./game { Game, expedition_in }
import ./typing { closing_pages, played }

const to_the_fens = "t,d 1,w,d 2,w,d 22,w,d 15,w,d 6,w,w,w,t,d 111,w,d 30,w,d 22,w,v 64,w,v 26,w,"
  + "v 21,w,w,t,w,d 20,w,d 5,w,w,d 24,w,d 10,w,w,t,d anchor,d 28,w,d 4,w,w,w,w,w,w"

test "a crossing ends with the log, the map, the picnic and a score" {
  reply = closing_pages(1, "{to_the_fens},t,v 3,w")
  expect reply.contains("The anchor went overboard (30 kg).")
  expect reply.contains("*ooooooo@##")
  expect reply.contains("she drags through three hedges, and Orrowen is crossed! The band from")
  expect reply.contains("You open the picnic basket")
  expect reply.ends_with(
    "2,737 km flown east 273 3 of 7 wonders seen 150 the crossing 300 "
      + "6 of 7 belongings kept 150 landing at Port Aurel 200 SCORE 1,073"
  )
}

test "a picnic basket that went overboard is missed" {
  reply = closing_pages(1, "{to_the_fens},drop picnic,v 14,w")
  expect reply.contains("a goat is eating a plum cake")
  expect reply.contains("5 of 7 belongings kept 125")
}

test "coming down short scores only for distance and wonders" {
  reply = closing_pages(1, "vent 100,wait")
  expect reply.contains("She comes down in the Barley Downs")
  expect reply.ends_with("0 km flown east 0 0 of 7 wonders seen 0 SCORE 0")
}

test "every line of a drift off the chart fits a terminal" {
  var game = Game(u32(each(0..20)))
  _ = game.respond("drop 120")
  while not game.is_over() {
    expect game.respond("wait").lines().all(line => line.size <= 80)
  }
}

test "a crossing far from the port is met by a beachcomber, and scores nothing for Port Aurel" {
  reply = closing_pages(141, "test,drop 100,wait 3,drop 55,wait 6,drop 62,wait 6,wait 6")
  expect reply.contains(
    "You pull the rip line, the anchor bites, and Orrowen is crossed! "
      + "The band is 277 km away, but a beachcomber shakes your hand."
  )
  expect reply.ends_with(
    "2,697 km flown east 269 1 of 7 wonders seen 50 the crossing 300 "
      + "7 of 7 belongings kept 175 SCORE 794"
  )
}

test "settling into the sea west of the launch field scores nothing, and not less" {
  lines = "vent 19,wait 6,wait 6"
  expect expedition_in(played(1, lines)).flight.position.east < 175
  expect closing_pages(1, lines).ends_with(
    "The land ends. There is nothing under you but grey water. "
      + "She settles into the Outer Sea. Wicker floats, it turns out, for just as long as it takes "
      + "a fishing boat to come. 0 km flown east 0 0 of 7 wonders seen 0 SCORE 0"
  )
}

test "quitting ends the game with no score" {
  var game = played(1, "drop basket,drop picnic")
  expect game.respond("quit")
    == "You pull the rip line, and leave Orrowen for somebody else to cross.\n"
  expect game.is_over()
}
