import ./weather { Layer, Weather }

expect grid.size == rows and grid.all(row => row.size == columns)
expect launch_field.terrain() == :downs
expect port_aurel.terrain() == :far_coast
expect Position { east: 0, north: 0 }.km_to(Position { east: -30, north: 40 }) == 50

test "the chart ends at its four edges" {
  expect Position { east: 0, north: 0 }.cell() == Cell { column: 0, row: 14 }
  expect Position { east: 3199, north: 1199 }.cell() == Cell { column: 63, row: 0 }
  (east, north) = each((-1, 600), (3200, 600), (600, -1), (600, 1200))
  expect Position { east, north }.cell() is none
}

test "no wind crosses a whole cell in an hour" (seed: u32, hour: u16, layer: Layer) {
  wind = Weather { seed }.wind(hour, layer)
  expect wind.east.abs() < cell_width and wind.north.abs() < cell_height
}
