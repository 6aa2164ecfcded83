// Wonders that nobody has seen from the air. They're the reason to leave the straightest course.
import ./calendar { is_daylight }
import ./flight { Fix }
import ./land { Position }

const sighting_range = 100

// A sight that `glows` can be seen at night too.
pub table Sight | east: Int | north: Int | glows: Bool | title: Str {
  chalk_hare    | 525       | 760        | false       | "the Chalk Hare"
  lantern_trees | 875       | 440        | true        | "the Lantern Trees"
  drowned_city  | 1075      | 760        | false       | "the Drowned City"
  stone_fleet   | 1475      | 520        | false       | "the Stone Fleet"
  bell_pass     | 1925      | 840        | true        | "the Monastery of the Pass"
  ember         | 1975      | 280        | true        | "Old Ember"
  stilt_town    | 2525      | 600        | true        | "the Walking Town"
}

pub fn Sight.position(self) -> Position { Position { east: @east, north: @north } }

pub fn Sight.is_visible_from(self, fix: Fix) -> Bool {
  (@glows or is_daylight(fix.hour)) and @is_near(fix.position)
}

pub fn Sight.is_near(self, position: Position) -> Bool {
  position.km_to(@position()) <= sighting_range
}

pub fn Sight.description(self) -> Text {
  match self {
    :chalk_hare =>
      "A hare nine kilometres long is cut into the turf. The shepherds who weed it have "
        + "always taken it for a footpath."
    :lantern_trees => "A whole valley of trees is glowing green with moths. They rise to meet you, "
      + "and for an hour the envelope shines like a second moon."
    :drowned_city => "There are streets under the lake, and a square, and a shoal of something "
      + "silver going in at the cathedral door."
    :stone_fleet => "Forty stone ships stand in line on the sand, a long month's walk from any "
      + "tide. All of them are heading east."
    :bell_pass => "Lamps mark the one low road through the range. The monks see you, and ring "
      + "every bell that they have."
    :ember => "The mountain is breathing. You look straight down its red throat, and Bram quietly "
      + "puts his pipe away."
    :stilt_town => "A town on stilts is wading south after the eels, chimneys smoking and windows "
      + "lit. Somebody waves a tablecloth."
  }
}
