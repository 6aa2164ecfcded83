import ./weather { Weather }

// A flight at 16:00 on the first day, whose crew has just vented this much.
fn at_evening(seed: u32, vented: Size) -> Flight {
  var evening = Flight.launch(Weather { seed })
  evening.obey(:drop_sand(20))
  _ = evening.fly_watch()
  _ = evening.fly_watch()
  evening.obey(:vent(vented))
  evening
}

expect [8, 12, 16, 20, 24, 28].map(watches_ahead) == [4, 3, 2, 2, 2, 2]

type Vented = Int where 0 <= it <= 90

test "an evening warning names the hour at which she would come down" (seed: u32, vented: Vented) {
  var evening = at_evening(seed, vented)
  warned = warning(evening)
  while evening.ending is none and evening.hour < 24 { evening.fly_hour() }
  expect warned?.hour == if evening.ending is none { none } else { some(evening.hour) }
}

test "the sand that's advised gets her through the night, and a kilogram less doesn't" (seed: u32) {
  evening = at_evening(seed, 55)
  expect warning(evening)?.cause == :cooling
  kg = sand_needed(evening) else panic("there's plenty of sand")
  for (dropped, survives) in [(kg, true), (kg - 1, false)] {
    var night = after_order(evening, :drop_sand(dropped))
    for _ in 0..4 { _ = night.fly_watch() }
    expect (night.ending is none) == survives
  }
}

test "the very last kilogram is advised when it's needed" {
  expect at_evening(1, 313).load.sand == 280
  expect sand_needed(at_evening(1, 313)) == 280
  expect sand_needed(at_evening(1, 314)) is none
}

test "with no gas it isn't the cooling, and no sand will help" {
  empty = at_evening(1, 1000)
  expect warning(empty)?.cause == :too_heavy
  expect sand_needed(empty) is none
}

// The causes that a crew is warned of, if all that it ever does is drop the sand that's advised.
fn causes_met(seed: u32) -> List<Cause> {
  var drifting = Flight.launch(Weather { seed }), causes = List<Cause>()
  while drifting.ending is none {
    if warning(drifting) is some(found) { causes.push(found.cause) }
    if sand_needed(drifting) is some(kg) { drifting = after_order(drifting, :drop_sand(kg)) }
    _ = drifting.fly_watch()
  }

  causes
}

test "she is also warned off rising ground, and off the chart's edge" {
  cause = each(Cause.high_ground, :edge_of_chart)
  expect any seed in 0..40 { causes_met(u32(seed)).has(cause) }
}
