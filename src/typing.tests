// Helpers for the tests that type lines and read the replies. They go by the printed words alone.
import ./game { Game }

// Types the lines, which have commas between them, and returns the last reply.
pub fn type_lines(edit game: Game, lines: Str) -> Text {
  var reply = ""
  for line in lines.split(',') { reply = game.respond(line) }
  reply
}

// A new game in this weather, once the lines have been typed.
pub fn played(seed: u32, lines: Str) -> Game {
  var game = Game(seed)
  _ = type_lines(edit game, lines)
  game
}

// The reply to the last of the lines, in a new game.
pub fn reply_to(seed: u32, lines: Str) -> Text {
  var game = Game(seed)
  type_lines(edit game, lines)
}

// The same for a line that has to end the game, with the reply unwrapped.
pub fn closing_pages(seed: u32, lines: Str) -> Text {
  var game = Game(seed)
  reply = type_lines(edit game, lines)
  expect game.is_over()
  unwrapped(reply)
}

// The text on one line, with one space between its words.
pub fn unwrapped(text: Str) -> Text { text.words().list().join(" ") }

// The lines of a reply, from the table's top row on.
pub fn from_top_row(reply: Str) -> List<Str> {
  (reply.cut_text("to end the watch there\n").1 else panic("there's no table")).lines()
}

// A row is named by the floor of its layer.
pub fn row_at(reply: Str, floor: Int) -> Str { from_top_row(reply)[4 - floor / 1000] }

// What a row says in its last column.
pub fn advice_in(row: Str) -> Str { row.split_text("  ").last() else panic("a row has columns") }

// The floors of the layers whose wind is `?`, from the top down.
pub fn unknown_layers(reply: Str) -> List<Int> {
  [4000, 3000, 2000, 1000, 0].filter(floor => row_at(reply, floor).contains("?"))
}

// What a printed warning says: whether it's of the chart's edge, and its time, such as 03:00.
pub data PrintedWarning { is_of_edge: Bool, time: Text }

pub fn warning_in(reply: Str) -> PrintedWarning? {
  said = unwrapped(reply)
  (danger, rest) = (try said.cut_text("WARNING: ").1).cut_text(" at ")
  time = (rest else panic("no hour is named")).first_bytes(5)
  PrintedWarning { is_of_edge: danger.contains("off the chart"), time }
}
