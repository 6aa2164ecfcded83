// The continent of Orrowen. The chart that the player sees is also the ground that she flies over.

pub const cell_width = 50
pub const cell_height = 80
pub const columns = 64
pub const rows = 15

// In kilometres from the chart's south-west corner.
pub data Position { east: Int, north: Int }

pub const launch_field = Position { east: 175, north: 600 }
pub const port_aurel = Position { east: 2975, north: 680 }

// `height` is in metres above the sea.
pub table Terrain | symbol: u8 | height: Int | title: Str {
  sea             | '~'        | 0           | "the Outer Sea"
  downs           | '.'        | 100         | "the Barley Downs"
  forest          | 't'        | 300         | "the Murmuring Wood"
  lake            | '='        | 200         | "Lake Ilmarin"
  desert          | ':'        | 400         | "the Glass Desert"
  hills           | 'n'        | 900         | "the Goatherd Hills"
  mountains       | '^'        | 2000        | "the Sawtooth Range"
  peaks           | 'A'        | 3200        | "the White Teeth"
  fens            | ','        | 100         | "the Heron Fens"
  far_coast       | '#'        | 0           | "the Amber Coast"
}

pub fn Terrain.is_water(self) -> Bool { self is :sea | :lake }

// North is at the top. No wind crosses a whole cell in an hour, so no ridge can be jumped.
const chart: List<Text> = [
  "~~~~~~~~~~~~~~~~~~~~~~~~~~~~~~~~~~~~nn^^n~~~~~~~~~~~~~~~~~~~~~~~",
  "~~~~~~~~..ttt~~~~~tttt~~~~~~~~~:::nn^^A^nn~~~~~~~,,,~~~~~~~~~~~~",
  "~~~~~....tttttttttttttttt~~~::::::nn^AA^nnn,,~~,,,,,,,,###~~~~~~",
  "~~~.......tttttttttt====tt:::::::::nn^^^nn,,,,,,,,,,,,,,###~~~~~",
  "~~~~.......ttttttt=======t::::::::::nnnnnnn,,,,,,,,,,,,,,###~~~~",
  "~~..........ttttt=========:::::::::nn^^^nnn,,,,,,,,,,,,,,,###~~~",
  "~~...........ttttt=======::::::::::n^^A^^nnn,,,,,,,,,,,,,,###~~~",
  "~~............ttttt====tt:::::::::nn^AAA^^nn,,,,,,,,,,,,,,###~~~",
  "~~~...........tttttt==ttt:::::::::nn^^AA^^nnn,,,,,,,,,,,,###~~~~",
  "~~~~...........ttttttttt:::::::::::nn^AAA^^nn,,,,,,,,,,,,###~~~~",
  "~~~.............ttttttt:::::::::::::nn^^^^nnn,,,,,,,,,,,###~~~~~",
  "~~~~~.....~~.....ttttt:::::::::::::::nn^^nnn,,,,,,,,,,,###~~~~~~",
  "~~~~~~~..~~~~~....ttt~~~::::::::::::nn^A^^nn,,,~~~,,,,###~~~~~~~",
  "~~~~~~~~~~~~~~~~...~~~~~~~~::::~~~~~nn^AA^n,,~~~~~~~~~~~~~~~~~~~",
  "~~~~~~~~~~~~~~~~~~~~~~~~~~~~~~~~~~~~~n^^^n~~~~~~~~~~~~~~~~~~~~~~",
]

const grid: List<List<Terrain>> = chart.map(row => row.bytes.map(terrain_of))

fn terrain_of(symbol: u8) -> Terrain {
  Terrain.all.first_where(terrain => terrain.symbol == symbol) else panic("not a chart symbol")
}

pub data Cell { column: Int, row: Int }

pub fn Cell.terrain(self) -> Terrain { grid[@row][@column] }

pub fn Position.is_on_chart(self) -> Bool {
  0 <= @east < columns * cell_width and 0 <= @north < rows * cell_height
}

pub fn Position.cell(self) -> Cell? {
  if not @is_on_chart() { return none }
  Cell { column: @east / cell_width, row: rows - 1 - @north / cell_height }
}

// Beyond the chart there's only sea.
pub fn Position.terrain(self) -> Terrain {
  cell = @cell() else return :sea
  cell.terrain()
}

pub fn Position.km_to(self, other: Position) -> Int {
  ((@east - other.east).pow(2) + (@north - other.north).pow(2)).isqrt()
}
