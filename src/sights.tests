test "a sight is seen from 100 km, and at night only if it glows" (sight: Sight) {
  near = Position { east: sight.east + 60, north: sight.north - 80 }
  far = Position { east: sight.east + 101, north: sight.north }
  expect sight.is_visible_from(Fix { hour: 4, position: near, height: 3000 })
  expect not sight.is_visible_from(Fix { hour: 4, position: far, height: 3000 })
  expect sight.is_visible_from(Fix { hour: 16, position: near, height: 3000 }) == sight.glows
}

expect Sight.all.map(sight => sight.position().terrain())
  == [:downs, :forest, :lake, :desert, :hills, :mountains, :fens]
