import ./rambles { moments_aloft, usual_seeds }
import ./typing { reply_to }

test "the map shows the track, the balloon and the port" {
  var expedition = Expedition.start(1)
  expect text(expedition).lines()[8].starts_with("|~~.@....")

  expedition.obey(:drop_sand(60))
  for _ in 0..2 { expedition.fly_watch() }
  lines = text(expedition).lines()
  expect lines[7] == "|~~...o@......ttttt=======::::::::::n^^A^^nnn,,,,,,,,,,,,,,#P#~~~|"
  expect lines[8].starts_with("|~~.oo...")
}

test "the map ends with its key, in any weather" (seed: u32) {
  expect reply_to(seed, "map").lines().last_items(7) == [
    "North is up. A character is 50 km wide and 80 km tall.",
    "@ you   o your track   P Port Aurel   ? a rumoured wonder   * one you've seen",
    "~ Outer Sea, 0 m                   . Barley Downs, 100 m",
    "t Murmuring Wood, 300 m            = Lake Ilmarin, 200 m",
    ": Glass Desert, 400 m              n Goatherd Hills, 900 m",
    "^ Sawtooth Range, 2,000 m          A White Teeth, 3,200 m",
    ", Heron Fens, 100 m                # Amber Coast, 0 m",
  ]
}

test "a balloon that has left the chart isn't drawn on it" {
  var picture = List.filled(rows, List.filled(columns, u8('.')))
  mark(edit picture, Position { east: 100, north: -1 }, '@')
  expect not picture.any(row => row.has('@'))
}

test "the map has the balloon where she is, and elsewhere marks only her track and the landmarks" {
  for moment in moments_aloft(each(usual_seeds)).last_items(1) {
    lines = text(moment).lines()
    for row in 0..15 {
      for column in 0..64 {
        middle = Position { east: 50 * column + 25, north: 1160 - 80 * row }
        sight = Sight.all.first_where(sight => is_in_square(sight.position(), middle))
        expect lines[1 + row][1 + column]
          == if is_in_square(moment.flight.position, middle) {
            '@'
          } else if sight is some(found) {
            if moment.has_seen(found) { '*' } else { '?' }
          } else if moment.track.any(place => is_in_square(place, middle)) {
            'o'
          } else if is_in_square(land.port_aurel, middle) {
            'P'
          } else {
            middle.terrain().symbol
          }
      }
    }
  }
}

fn is_in_square(place: Position, middle: Position) -> Bool {
  -25 <= place.east - middle.east < 25 and -40 <= place.north - middle.north < 40
}
