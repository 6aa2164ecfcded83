// The table of winds: what the crew knows of each layer, and what it would cost to go there.
import unicode
import ./calendar { watch_hours }
import ./expedition { Expedition }
import ./flight { Flight }
import ./trim { climb_per_hour, metres_per_kg }
import ./weather { Layer, Wind, layer_at, layer_depth }

// Advice aims this far inside a layer, and above the ground.
const margin = 200

const compass_points: List<Text> = [
  "N", "NNE", "NE", "ENE", "E", "ESE", "SE", "SSE", "S", "SSW", "SW", "WSW", "W", "WNW", "NW",
  "NNW",
]

pub type Way = no_order | drop(Size) | vent(Size) | underground | too_cold

// A distant layer is more than one watch's climb or fall away.
fn watches_to(now: Flight, layer: Layer) -> Size {
  above = layer.floor() + margin - now.height
  below = now.height - (layer.floor() + layer_depth - margin)
  if max(above, below) > climb_per_hour * watch_hours { 2 } else { 1 }
}

// The cheapest order that would have her well inside the layer when she's had time to get there.
pub fn way_to(now: Flight, layer: Layer) -> Way {
  lowest = max(layer.floor(), now.position.terrain().height) + margin
  highest = layer.floor() + layer_depth - margin
  if lowest > now.ceiling() { return :too_cold }
  if lowest > highest { return :underground }

  expected = now.trim().balance_height_after(watches_to(now, layer) * watch_hours)
  if expected < lowest { return :drop((lowest - expected).ceil_div(metres_per_kg)) }
  if expected > highest { return :vent((expected - highest).ceil_div(metres_per_kg)) }
  :no_order
}

pub fn chart(expedition: Expedition) -> Text {
  now = expedition.flight
  var rows: List<List<Text>> = [["", "layer (m)", "wind blows to", "to end the watch there"]]
  for _, layer in reverse Layer.all {
    rows.push([
      if layer == layer_at(now.height) { ">" } else { "" },
      "{layer.floor().with_commas()}-{(layer.floor() + layer_depth - 1).with_commas()}",
      if expedition.known_wind(layer) is some(wind) { describe(wind) } else { "?" },
      describe_way(now, layer),
    ])
  }

  var text = unicode.format_table(rows, [:left, :right])
  if weather.is_turning(now.hour) {
    text.add("The glass is moving: every wind will change during this watch.\n")
  }

  text
}

fn describe_way(now: Flight, layer: Layer) -> Text {
  delay = if watches_to(now, layer) > 1 { " (takes two watches)" } else { "" }
  match way_to(now, layer) {
    :no_order => "just wait{delay}"
    :drop(kg) if kg > now.load.sand => "lose {kg} kg (more than the sand)"
    :drop(kg) => "drop {kg}{delay}"
    :vent(volume) => "vent {volume}{delay}"
    :underground => "(the ground is too high)"
    :too_cold => "(too cold without furs)"
  }
}

fn describe(wind: Wind) -> Text {
  east = F64(wind.east)
  north = F64(wind.north)
  point = (east.atan2(north).to_degrees() / 22.5).round().to_int() else panic("an angle is finite")
  speed = east.hypot(north).to_fixed(0)
  "{compass_points[point.floor_mod(16)].pad_end(3)} {speed.pad_start(2)} km/h"
}
