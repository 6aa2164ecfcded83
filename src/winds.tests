import ./flight { Flight, after_hour }
import ./rambles { moments_aloft, usual_seeds }
import ./typing { reply_to, row_at }

// What a layer's row says, before any mark.
pub fn advice_for(now: Flight, layer: Layer) -> Text { describe_way(way_to(now, layer)) }

expect describe(Wind { east: 30, north: 0 }) == "E   30 km/h"
expect describe(Wind { east: 0, north: -9 }) == "S    9 km/h"
expect describe(Wind { east: -12, north: 5 }) == "WNW 13 km/h"
expect describe(Wind { east: -1, north: 20 }) == "N   20 km/h"

test "the table has a heading, and a row for each layer from the top down" {
  var expedition = Expedition.start(1)
  expedition.obey(:release_test_balloon)
  expect text(expedition).lines() == [
    "     layer (m)  wind blows to  to end the watch there",
    "   4,000-4,999  SE  35 km/h    drop 153 (takes two watches)",
    "   3,000-3,999  S   23 km/h    drop 101",
    "   2,000-2,999  NE  23 km/h    drop 51",
    "   1,000-1,999  E   24 km/h    drop 1",
    ">        0-999  WSW 10 km/h    vent 20",
  ]
}

test "the marked row is her layer, and a wind that's shown is the one that would carry her" {
  for moment in moments_aloft(each(usual_seeds)) {
    now = moment.flight
    shown = text(moment)
    next = after_hour(now)
    for layer in Layer.all {
      row = row_at(shown, 1000 * Int(layer))
      expect row.starts_with(">") == (now.height / 1000 == Int(layer))
      expect row.contains("?") == (moment.known_wind(layer) is none)
      if row.contains("?") or next.ending is not none or next.height / 1000 != Int(layer) {
        continue
      }

      east = next.position.east - now.position.east
      north = next.position.north - now.position.north
      expect row.contains(describe(Wind { east, north }))
    }

    expect shown.contains("every wind will change") == (now.hour % 28 == 24)
  }
}

test "each point of the compass names the way that the air goes" {
  points = "N NNE NE ENE E ESE SE SSE S SSW SW WSW W WNW NW NNW".words().list()
  at = each(0..16)
  angle = (22.5 * F64(at) + each(-9.0, 0.0, 9.0)).to_radians()
  east = (40.0 * angle.sin()).round().to_int_clamped(-40, 40)
  north = (40.0 * angle.cos()).round().to_int_clamped(-40, 40)
  expect describe(Wind { east, north }).words().first() == points[at]
}

test "the widest row fits a terminal" {
  shown = reply_to(1, "drop 300,wait,wait,vent 202,look")
  expect row_at(shown, 0).ends_with("  just wait (only just, two watches) DOWN at 04:00")
  expect shown.lines().all(line => line.size <= 80)
}
