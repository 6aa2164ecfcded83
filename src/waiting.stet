// What a wait of several watches should do, for the claims on Game.wait.
part of game

spec fn after_wait(start: Flight, watches: Int) -> Flight {
  if watches <= 0 { return start }

  before = after_wait(start, watches - 1)
  if is_cut_short(start, before) { before } else { after_watch(before) }
}

// Only the flight's end stops a wait, or a warning at 16:00 that the player hasn't had.
spec fn is_cut_short(start: Flight, now: Flight) -> Bool {
  now.ending is not none
    or (time_of_day(now.hour) == 16
      and lookout.warning(now) is not none
      and lookout.warning(start) is none)
}

proof fn the_rest_is_not_flown(start: Flight, flown: Int, watches: Int) {
  require 0 <= flown <= watches
  claim if is_cut_short(start, after_wait(start, flown)) {
    after_wait(start, watches) == after_wait(start, flown)
  }

  if flown < watches { the_rest_is_not_flown(start, flown, watches - 1) }
}

spec fn after_plain_waits(start: Expedition, count: Int) -> Expedition {
  if count <= 0 { start } else { after_plain_wait(after_plain_waits(start, count - 1)) }
}

fn after_plain_wait(take expedition: Expedition) -> Expedition {
  expedition.fly_watch()
  expedition
}

// From 16:00 on, doing nothing would keep her flying until 08:00, or take her across.
spec fn is_safe_until_morning(now: Flight) -> Bool {
  match time_of_day(now.hour) {
    16 => is_safe_for(now, 4)
    20 => is_safe_for(now, 3)
    0 => is_safe_for(now, 2)
    4 => is_safe_for(now, 1)
    else => true
  }
}

spec fn is_safe_for(now: Flight, watches: Int) -> Bool {
  if now.ending is some(ending) { return ending == :arrived }
  watches <= 0 or is_safe_for(after_watch(now), watches - 1)
}

proof fn no_loss_in_a_safe_night(now: Flight) {
  require now.ending is none and now.hour % 4 == 0
  claim if is_safe_until_morning(now) and after_watch(now) returns later {
    not is_lost_overnight(later)
  }
}

spec fn is_lost_overnight(end: Flight) -> Bool {
  end.ending is some(:grounded | :blown_away) and not (8 < time_of_day(end.hour) <= 16)
}
