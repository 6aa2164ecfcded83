expect Load.full().kg() == 1102

test "an item goes overboard only once" {
  var load = Load.full()
  load.jettison(:picnic)
  expect load.kg() == 1088
  expect not load.entries().any(entry => entry.title == "picnic basket")
  expect load.jettison(:picnic) fails Shortage.item(:picnic)
  expect load.kg() == 1088
}

test "the last of the sand can be dropped, and no more" {
  var load = Load.full()
  expect load.drop_sand(301) fails Shortage.sand(300)
  load.drop_sand(300)
  expect load.drop_sand(1) fails Shortage.sand(0)
  expect load.kg() == 802
}

test "a stripped car leaves the envelope, the wicker and the crew" {
  var load = Load.full()
  load.drop_sand(300)
  for item in Item.all { load.jettison(item) }
  for _ in 0..8 { load.release_test_balloon() }
  expect load.release_test_balloon() fails Shortage.test_balloons
  expect load.droppable_kg() == 0
  expect load.entries().sum(entry => entry.kg) == 380 + 85 + 204
}
