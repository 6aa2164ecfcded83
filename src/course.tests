fn after_test(seed: u32) -> Expedition {
  var expedition = Expedition.start(seed)
  expedition.obey(:release_test_balloon)
  expedition
}

fn sand(kg: Size) -> Step { :order(:drop_sand(kg)) }

fn waits(count: Size) -> List<Step> { List.filled(count, Step.wait) }

test "after the last step she goes on waiting, until the winds turn" {
  course = try_plan(after_test(1), [sand(30)])
  expect course.hours.map(later => later.hour) == List.filled_by(24, at => at + 1)
  expect course.stop == :in_doubt(:winds_turning, none)
}

test "a course stops before she would drift in a wind that isn't known now" {
  course = try_plan(Expedition.start(1), [])
  expect course.hours.size == 1
  expect course.stop == :in_doubt(:unknown_wind(:low), none)
}

test "a course ends with the flight, and the steps after that aren't tried" {
  course = try_plan(Expedition.start(1), [:order(:vent(100)), :wait, sand(301)])
  expect (course.hours.size, course.flight.ending) == (2, some(:grounded))
  expect course.stop is none
}

test "an order is refused by the stores that she would have by then" {
  anchor = Step.order(:jettison(:anchor))
  expect try_plan(after_test(1), [anchor, :wait, anchor]).stop == :refused(3)

  // Two of her 1,145 m3 seep away in the first watch.
  expect try_plan(after_test(1), [:wait, :order(:vent(1144))]).stop == :refused(2)
  expect try_plan(after_test(1), [:wait, :order(:vent(1143))]).stop is none
}

test "the orders of the watch that can't be finished are tried, and no later ones" {
  day = [sand(30)] + waits(6)
  expect try_plan(after_test(1), day + [sand(271)]).stop == :refused(8)
  expect try_plan(after_test(1), day + [:order(:vent(100))]).stop
    == :in_doubt(:winds_turning, Warning { cause: :too_heavy, hour: 26, terrain: :downs })
  expect try_plan(after_test(1), day + [:wait, sand(271)]).stop == :in_doubt(:winds_turning, none)
}
