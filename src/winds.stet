// Prints the table of winds: what the crew knows of each layer, and what it would cost to go there.
import unicode
import ./calendar { clock_text }
import ./expedition { Expedition }
import ./lookout { Danger }
import ./marks { mark_for }
import ./ways { RowWatches, Way, way_to }
import ./weather { Layer, Wind, layer_at }
import ./words { layer_heights }

const compass_points: List<Text> = [
  "N", "NNE", "NE", "ENE", "E", "ESE", "SE", "SSE", "S", "SSW", "SW", "WSW", "W", "WNW", "NW",
  "NNW",
]

pub fn text(expedition: Expedition) -> Text {
  now = expedition.flight
  var rows: List<List<Text>> = [["", "layer (m)", "wind blows to", "to end the watch there"]]
  var marked = List<Danger>()
  for _, layer in reverse Layer.all {
    way = way_to(now, layer)
    var advice = describe_way(way)
    if mark_for(now, way) is some(mark) {
      advice.add(" {mark.danger.mark} at {clock_text(mark.hour)}")
      marked.push(mark.danger)
    }

    rows.push([
      if layer == layer_at(now.height) { ">" } else { "" },
      layer_heights(layer),
      if expedition.known_wind(layer) is some(wind) { describe(wind) } else { "?" },
      advice,
    ])
  }

  var text = unicode.format_table(rows, [:left, :right])
  for danger in Danger.all {
    if not marked.has(danger) { continue }
    text.add("{danger.mark}: with that order and no other, she would {danger.fate} at that hour.\n")
  }

  if weather.is_turning(now.hour) {
    text.add("The glass is moving: every wind will change during this watch.\n")
  }

  text
}

fn describe_way(way: Way) -> Text {
  match way {
    :no_order(watches) => "just wait{delay(watches)}"
    :drop(kg, watches) => "drop {kg}{delay(watches)}"
    :vent(volume, watches) => "vent {volume}{delay(watches)}"
    :only_just(0, watches) => "just wait (only just{and_delay(watches)})"
    :only_just(kg, watches) => "drop {kg} (only just{and_delay(watches)})"
    :lose(kg, watches) => "lose {kg} kg (more than the sand{and_delay(watches)})"
    :underground => "(the ground is too high)"
    :too_cold => "(too cold without furs)"
    :out_of_reach => "(out of reach for now)"
  }
}

table delay(watches: RowWatches) -> Str {
  1 => ""
  2 => " (takes two watches)"
}

// The same, inside brackets that are already open.
table and_delay(watches: RowWatches) -> Str {
  1 => ""
  2 => ", two watches"
}

fn describe(wind: Wind) -> Text {
  east = F64(wind.east)
  north = F64(wind.north)
  point = (east.atan2(north).to_degrees() / 22.5).round().to_int() else panic("an angle is finite")
  speed = east.hypot(north).to_fixed(0)
  "{compass_points[point.floor_mod(16)].pad_end(3)} {speed.pad_start(2)} km/h"
}
