import cli
import io
import ./record { Record }
import ./saves
import ./session { Players, Session }

// Waves Against the Floe: three orcas try to wash a seal off the ice before it reaches the shore.
data Options {
  play: Players = :seal,  // the side that you play
  seed: u64?,             // lay out the same sea as an earlier game
}

Options is cli.Cli { play as "--play", seed as "--seed N" }

fn print_lines(lines: [Text]) {
  for line in lines { Console.print(line) }
}

fn main() -> u8 {
  options = cli.read<Options>("floe") catch e { return cli.report(e) }
  seed = options.seed else u64(Random.below(1_000_000))
  var session = Session.new(Record.new(seed), options.play), input = io.stdin()
  Console.print("Waves Against the Floe, seed {seed}.")
  Console.print("Orcas X, Y and Z hunt the seal, @, as it flees east. Type help for the rules.")
  print_lines(session.advance())
  while not session.is_over() {
    bytes = input.read_line() else break
    line = bytes.utf8_lossy()
    if saves.name_asked(line) is some(name) {
      Console.print(saves.save(name, session.record))
    } else {
      print_lines(session.answer(line))
    }
  }

  0
}
