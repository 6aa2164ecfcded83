// The winds and the sun. Both depend only on the seed and the hour, so nothing that the crew does
// can change them.
import random
import ./calendar { Hour, watch_hours }

pub const layer_depth = 1000

// `pace` is about how hard the layer blows, in km/h.
pub table Layer | pace: Int {
  ground        | 18
  low           | 24
  middle        | 28
  high          | 32
  top           | 38
}

pub fn Layer.floor(self) -> Int { Int(self) * layer_depth }

pub fn layer_at(height: Int) -> Layer {
  claim if 0 <= height < 5000 { Int(result) * 1000 <= height < Int(result) * 1000 + 1000 }

  match height {
    ..1000 => :ground
    1000..2000 => :low
    2000..3000 => :middle
    3000..4000 => :high
    else => :top
  }
}

// Where the air is going, in km/h. West and south are negative.
pub data Wind { east: Int, north: Int }

// Each spell of weather deals these out, one to a layer, so there's always a way east, a way north
// and a way south. The columns are percentages of the layer's pace.
table Current | east: Int | north: Int {
  fair        | 100       | 0
  northeast   | 65        | 70
  southeast   | 65        | -70
  cross       | 5         | 75
  contrary    | -60       | 25
}

// The winds hold for six watches, and turn during the seventh.
const steady_hours = 6 * watch_hours
const spell_hours = 7 * watch_hours

pub fn spell(hour: Hour) -> Int { hour / spell_hours }

pub fn is_turning(hour: Hour) -> Bool { hour % spell_hours >= steady_hours }

// `swing` is how far the sun swells the gas and the night shrinks it, beside a clear sky's 100.
pub table Sky | swing: Int {
  clear       | 100
  hazy        | 70
  overcast    | 40
}

// How much the gas is swollen under a clear sky, in parts per thousand, at each hour from 08:00. It
// starts at 0, so that a change of sky at that hour makes no jump.
const clear_warmth = [
  0, 7, 13, 18, 22, 24, 25, 24, 22, 17, 11, 4,
  -3, -9, -14, -18, -21, -23, -24, -25, -25, -25, -17, -8,
]

pub data Weather { seed: u32 }

pub fn Weather.sky(self, hour: Hour) -> Sky {
  var rng = random.stream(@seed, 2 * (hour / 24))
  match rng.below(4) {
    0 | 1 => :clear
    2 => :hazy
    else => :overcast
  }
}

// How much the gas is swollen, in parts per thousand. It's negative when the gas has shrunk.
pub fn Weather.warmth(self, hour: Hour) -> Int {
  claim -25 <= result <= 25

  clear_warmth[hour % 24] * @sky(hour).swing / 100
}

pub fn Weather.wind(self, hour: Hour, layer: Layer) -> Wind {
  current = @steady_wind(spell(hour), layer)
  if not is_turning(hour) { return current }

  next = @steady_wind(spell(hour) + 1, layer)
  turned = hour % spell_hours - steady_hours + 1
  Wind {
    east: current.east + (next.east - current.east) * turned / (watch_hours + 1),
    north: current.north + (next.north - current.north) * turned / (watch_hours + 1),
  }
}

fn Weather.steady_wind(self, spell_number: Int, layer: Layer) -> Wind {
  var rng = random.stream(@seed, 2 * spell_number + 1)
  var currents = Current.all
  rng.shuffle(edit currents)
  current = currents[Int(layer)]

  // Mirroring half of the spells keeps the north and the south equally likely.
  mirror = if rng.below(2) == 0 { 1 } else { -1 }
  var wobble = random.stream(rng.next(), Int(layer))
  Wind {
    east: (current.east + wobble.between(-12, 12)) * layer.pace / 100,
    north: (current.north + wobble.between(-15, 15)) * layer.pace / 100 * mirror,
  }
}
