import cli
import io
import ./layout
import ./session { Session }

// Waves Against the Floe: three orcas try to wash a seal off the ice before it reaches the shore.
data Options {
  seed: u64?,  // lay out the same sea as an earlier game
}

Options is cli.Cli { seed as "--seed N" }

fn print_lines(lines: [Text]) {
  for line in lines { Console.print(line) }
}

fn main() -> u8 {
  options = cli.read<Options>("floe") catch e { return cli.report(e) }
  seed = options.seed else u64(Random.below(1_000_000))
  var session = Session.new(layout.new_game(seed)), input = io.stdin()
  Console.print("Waves Against the Floe, seed {seed}.")
  print_lines(session.view())
  while not session.is_over() {
    line = input.read_line() else break
    print_lines(session.answer(line.utf8_lossy()))
  }

  0
}
