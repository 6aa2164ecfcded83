// Plays the short game in README.md. Each box there has a typed line, and then its reply.
import ./game { Game }

const readme: Str = embed "../README.md"

test "the short game in README.md runs as shown" {
  var boxes = List<Str>()
  for at, piece in readme.split_text("```\n").list() {
    if at % 2 == 1 { boxes.push(piece) }
  }

  var game = Game(1)
  expect boxes[0] == "tmp/main --seed 1\n{game.opening()}"
  for box in boxes[1..] {
    line = box.cut('\n').0
    expect box == "{line}\n{game.respond(line)}"
  }

  expect game.is_over()
}
