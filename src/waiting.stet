// What a wait of several watches should do, for the claims on Game.wait.
part of game

spec fn after_wait(start: Flight, watches: Int) -> Flight {
  if watches <= 0 { return start }

  before = after_wait(start, watches - 1)
  if is_cut_short(start, before) { before } else { after_watch(before) }
}

// Only the flight's end stops a wait, or a warning when it began with none.
spec fn is_cut_short(start: Flight, now: Flight) -> Bool {
  now.ending is not none or (lookout.warning(now) is not none and lookout.warning(start) is none)
}

proof fn the_rest_is_not_flown(start: Flight, flown: Int, watches: Int) {
  require 0 <= flown <= watches
  claim if is_cut_short(start, after_wait(start, flown)) {
    after_wait(start, watches) == after_wait(start, flown)
  }

  if flown < watches { the_rest_is_not_flown(start, flown, watches - 1) }
}

spec fn after_plain_waits(start: Expedition, count: Int) -> Expedition {
  if count <= 0 { start } else { after_plain_wait(after_plain_waits(start, count - 1)) }
}

// Only claims use this. It gives them the expedition that `fly_watch` leaves, as a value.
fn after_plain_wait(take expedition: Expedition) -> Expedition {
  expedition.fly_watch()
  expedition
}
