// Plays one expedition, a line at a time, on standard input and output.
import cli
import io
import ./game { Game }

// Across by Balloon: cross a continent, steering only by the layers of the wind.
data Options {
  seed: u32?,  // fly in weather number N, and not in a random one
}

Options is cli.Cli { seed as "--seed N" }

fn play(seed: u32) {
  var game = Game(seed), input = io.stdin()
  io.write_stdout(game.opening())
  while not game.is_over() {
    line = input.read_line() else return
    io.write_stdout(game.respond(line.utf8_lossy()))
  }
}

fn main() -> u8 {
  options = cli.read<Options>("balloon") catch e { return cli.report(e) }
  play(options.seed else u32(Random.below(1_000_000))) catch e {
    return io.report(1, "balloon: {e}")
  }

  0
}
