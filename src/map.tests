test "the map shows the track, the balloon and the port" {
  var expedition = Expedition.start(1)
  expect text(expedition).lines()[8].starts_with("|~~.@....")

  expedition.obey(:drop_sand(60))
  for _ in 0..2 { expedition.fly_watch() }
  lines = text(expedition).lines()
  expect lines[7] == "|~~...o@......ttttt=======::::::::::n^^A^^nnn,,,,,,,,,,,,,,#P#~~~|"
  expect lines[8].starts_with("|~~.oo...")
}

test "a balloon that has left the chart isn't drawn on it" {
  var picture = List.filled(rows, List.filled(columns, u8('.')))
  mark(edit picture, Position { east: 100, north: -1 }, '@')
  expect not picture.any(row => row.has('@'))
}
