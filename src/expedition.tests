import ./flight { after_hour }
import ./rambles { ramble, usual_seeds }

fn Expedition.known(self) -> List<Layer> {
  Layer.all.filter(layer => @known_wind(layer) is not none)
}

test "a test balloon shows every wind above, or the next one without the theodolite" {
  var expedition = Expedition.start(1)
  expect expedition.known() == [:ground]

  var by_eye = copy expedition
  by_eye.obey(:jettison(:theodolite))
  by_eye.obey(:release_test_balloon)
  expect by_eye.known() == [:ground, :low]

  expedition.obey(:release_test_balloon)
  expect expedition.known() == Layer.all
  expect not expedition.has_more_to_learn()
}

test "the layers that she climbs through are learned" {
  var expedition = Expedition.start(1)
  expedition.obey(:drop_sand(60))
  expedition.fly_watch()
  expect expedition.known() == [:ground, :low, :middle]
}

test "what was learned is forgotten when the winds turn" {
  var expedition = Expedition.start(1)
  expedition.obey(:drop_sand(80))
  expedition.obey(:release_test_balloon)
  for _ in 0..6 { expedition.fly_watch() }
  expect expedition.known() == Layer.all
  expedition.fly_watch()
  expect expedition.known() == [:ground, :middle]
}

test "each discovery is news just once" {
  var expedition = Expedition.start(1), news = List<Discovery>()
  expedition.obey(:drop_sand(60))
  for _ in 0..12 {
    expedition.fly_watch()
    news.extend(expedition.news())
  }

  expect news.count(found => found == :sight(:chalk_hare)) == 1
  expect news.count(found => found == :region(:forest)) == 1
  expect not news.has(:region(:downs))
  expect expedition.has_seen(:chalk_hare) and not expedition.has_seen(:ember)
}

// What the crew should have learned and found, worked out from the log's orders, hour by hour.
data Model { flight: Flight, known: Set<Int>, track: List<Position>, seen: Set<Sight> }

fn Model.look_around(edit self) {
  _ = @known.add(@flight.height / 1000)
  if 5 <= (8 + @flight.hour) % 24 < 20 { _ = @known.add(@flight.position.terrain().height / 1000) }
}

fn Model.obey(edit self, order: Order) {
  @flight.obey(order)
  if order is not :release_test_balloon { return }

  next = @flight.height / 1000 + 1
  for layer in next..5 {
    if layer == next or @flight.load.has(:theodolite) { _ = @known.add(layer) }
  }
}

fn Model.fly_watch(edit self) {
  for _ in 0..4 {
    if @flight.ending is not none { break }
    @flight = after_hour(@flight)
    @track.push(@flight.position)
    _ = @known.add(@flight.height / 1000)
    fix = Fix { hour: @flight.hour, position: @flight.position, height: @flight.height }
    @seen.extend(Sight.all.filter(sight => sight.is_visible_from(fix)))
  }

  if @flight.hour % 28 == 0 { @known = Set() }
  @look_around()
}

test "the log replays the flight, and the crew knows and has seen just what it should" {
  seed = each(usual_seeds)
  moments = ramble(seed)
  start = Flight.launch(Weather { seed })
  var model = Model { flight: start, known: Set(), track: [start.position], seen: Set() }
  model.look_around()
  for entry in moments[moments.size - 1].log {
    expect entry.flight == model.flight
    real = moments.first_where(moment => moment.flight == entry.flight) else panic("it was flown")
    expect Set.of(real.known().map(layer => Int(layer))) == model.known
    expect real.track == model.track
    expect Set.of(Sight.all.filter(sight => real.has_seen(sight))) == model.seen
    for order in entry.orders { model.obey(order) }
    model.fly_watch()
  }
}
