test "the log has each watch's position and stores, and what went overboard" {
  var expedition = Expedition.start(1)
  expedition.obey(:release_test_balloon)
  expedition.obey(:drop_sand(60))
  expedition.fly_watch()
  expedition.obey(:jettison(:picnic))
  expect expedition.obey(:jettison(:picnic)) fails _
  expedition.obey(:vent(14))
  expedition.fly_watch()
  expect text(expedition).lines() == [
    "day  time  km east  km north  height m  gas m3  load kg  sand kg  tests",
    "  1  08:00       0         0       860   1,145    1,102      300      8",
    "           Released a test balloon. Dropped 60 kg of sand.",
    "  1  12:00      75        46     2,382   1,143    1,041      240      7",
    "           The picnic basket went overboard (14 kg). Vented 14 m3.",
    "  1  16:00     143       110     2,338   1,127    1,027      240      7",
  ]
}
