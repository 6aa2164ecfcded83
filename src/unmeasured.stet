// Proves that no hour of a course depends on a wind that the crew hasn't measured.
part of course

// The same flight, but perhaps in another weather.
spec fn are_twins(one: Flight, other: Flight) -> Bool {
  one.hour == other.hour
    and one.position == other.position
    and one.height == other.height
    and one.gas == other.gas
    and one.total_lost_at_ceiling == other.total_lost_at_ceiling
    and one.load == other.load
    and one.ending == other.ending
}

// The tables show the same winds, and the sun is as warm until they've turned. Any wind that's `?`
// may differ, and so may all those of a later spell.
spec fn look_alike(one: Expedition, other: Expedition) -> Bool {
  are_twins(one.flight, other.flight)
    and (every layer: Layer { one.known_wind(layer) == other.known_wind(layer) })
    and every hour: Hour {
      if weather.spell(hour) == weather.spell(one.flight.hour) {
        one.flight.weather.warmth(hour) == other.flight.weather.warmth(hour)
      }
    }
}

spec fn is_in_spell_of(later: Flight, expedition: Expedition) -> Bool {
  later.weather == expedition.flight.weather
    and later.hour >= expedition.flight.hour
    and weather.spell(later.hour) == weather.spell(expedition.flight.hour)
}

pub proof fn an_hour_gives_nothing_away(
  one: Expedition,
  other: Expedition,
  mine: Flight,
  theirs: Flight,
) {
  require look_alike(one, other) and are_twins(mine, theirs)
  require is_in_spell_of(mine, one) and is_in_spell_of(theirs, other)

  claim doubt_about(mine, one) == doubt_about(theirs, other)
  claim if doubt_about(mine, one) is none
      and after_hour(mine) returns next
      and after_hour(theirs) returns twin {
    are_twins(next, twin) and is_in_spell_of(next, one) and is_in_spell_of(twin, other)
  }

  warmth_alone_sets_the_trim(mine.trim(), theirs.trim())
  prove every layer: Layer {
    if one.known_wind(layer) is not none and not is_turning(mine.hour) {
      mine.weather.wind(mine.hour, layer) == theirs.weather.wind(mine.hour, layer)
    }
  }
}

proof fn warmth_alone_sets_the_trim(one: Trim, other: Trim) {
  require other == Trim { ..one, weather: other.weather }

  claim if one.after_hour() returns next
      and other.after_hour() returns twin
      and one.weather.warmth(next.hour) == other.weather.warmth(next.hour) {
    twin == Trim { ..next, weather: other.weather }
  }
}
