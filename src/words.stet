// Small pieces of wording that several reports share.
import unicode/wrapping
import ./land { Position }
import ./weather { Layer, layer_depth }

const line_width = 78

// Wraps the text to fit a terminal. Each line ends with a newline, as in every report.
pub fn paragraph(text: Str, indent: Size = 0) -> Text {
  lines = wrapping.at_spaces(text, F64(line_width - indent), line => F64(line.size))
  lines.map(line => "{" ".repeat(indent)}{line}\n").join("")
}

pub fn metres(height: Int) -> Text { "{height.with_commas()} m" }

pub fn layer_heights(layer: Layer) -> Text {
  "{layer.floor().with_commas()}-{(layer.floor() + layer_depth - 1).with_commas()}"
}

// Where `to` lies, as seen from `from`.
pub fn offset(from: Position, to: Position) -> Text {
  east = to.east - from.east
  north = to.north - from.north
  "{east.abs().with_commas()} km {if east < 0 { "west" } else { "east" }} and "
    + "{north.abs().with_commas()} km {if north < 0 { "south" } else { "north" }}"
}

expect offset(Position { east: 0, north: 9 }, Position { east: 1200, north: 2 })
  == "1,200 km east and 7 km south"
