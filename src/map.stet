// Draws the continent, with the balloon's track across it.
import ./expedition { Expedition }
import ./land { Cell, Position, Terrain, cell_height, cell_width, columns, rows }
import ./sights { Sight }
import ./words { metres }

pub fn text(expedition: Expedition) -> Text { chart(expedition, []) + legend() }

// The map without its key, and with an x at each place that's plotted.
pub fn chart(expedition: Expedition, plotted: [Position]) -> Text {
  var picture = List.filled_by(rows, row => {
    List.filled_by(columns, column => Cell { column, row }.terrain().symbol)
  })

  for position in expedition.track { mark(edit picture, position, 'o') }
  for position in plotted { mark(edit picture, position, 'x') }
  mark(edit picture, land.port_aurel, 'P')
  for sight in Sight.all {
    mark(edit picture, sight.position(), if expedition.has_seen(sight) { '*' } else { '?' })
  }

  mark(edit picture, expedition.flight.position, '@')

  border = "+{"-".repeat(columns)}+\n"
  border + picture.map(row => "|{row.utf8_lossy()}|\n").join("") + border
}

// A place that's off the chart gets no mark.
fn mark(edit picture: List<List<u8>>, position: Position, symbol: u8) {
  if position.cell() is some(cell) { picture[cell.row][cell.column] = symbol }
}

fn legend() -> Text {
  var key = "North is up. A character is {cell_width} km wide and {cell_height} km tall.\n"
    + "@ you   o your track   P Port Aurel   ? a rumoured wonder   * one you've seen\n"
  for pair in Terrain.all.chunks(2) {
    key.add(pair.map(terrain => legend_entry(terrain).pad_end(35)).join("").trim_end() + "\n")
  }

  key
}

fn legend_entry(terrain: Terrain) -> Text {
  "{Char(terrain.symbol)} {terrain.title.trim_prefix("the ")}, {metres(terrain.height)}"
}
