fn Expedition.known(self) -> List<Layer> {
  Layer.all.filter(layer => @known_wind(layer) is not none)
}

test "a test balloon shows every wind above, or the next one without the theodolite" {
  var expedition = Expedition.start(1)
  expect expedition.known() == [:ground]

  var by_eye = copy expedition
  by_eye.obey(:jettison(:theodolite))
  by_eye.obey(:release_test_balloon)
  expect by_eye.known() == [:ground, :low]

  expedition.obey(:release_test_balloon)
  expect expedition.known() == Layer.all
  expect not expedition.has_more_to_learn()
}

test "the layers that she climbs through are learned" {
  var expedition = Expedition.start(1)
  expedition.obey(:drop_sand(60))
  expedition.fly_watch()
  expect expedition.known() == [:ground, :low, :middle]
}

test "what was learned is forgotten when the winds turn" {
  var expedition = Expedition.start(1)
  expedition.obey(:drop_sand(80))
  expedition.obey(:release_test_balloon)
  for _ in 0..6 { expedition.fly_watch() }
  expect expedition.known() == Layer.all
  expedition.fly_watch()
  expect expedition.known() == [:ground, :middle]
}

test "each discovery is news just once" {
  var expedition = Expedition.start(1), news = List<Discovery>()
  expedition.obey(:drop_sand(60))
  for _ in 0..12 {
    expedition.fly_watch()
    news.extend(expedition.news())
  }

  expect news.count(found => found == :sight(:chalk_hare)) == 1
  expect news.count(found => found == :region(:forest)) == 1
  expect not news.has(:region(:downs))
  expect expedition.has_seen(:chalk_hare) and not expedition.has_seen(:ember)
}
