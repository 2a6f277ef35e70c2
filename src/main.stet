import cli
import io
import system
import ./opening
import ./players { Players }
import ./pod { FullBreath, max_breath }
import ./record { Record }
import ./save_format { BadLine, Save }
import ./saves
import ./session { Session }
import ./story

// Waves Against the Floe: three orcas try to wash a seal off the ice before it reaches the shore.
data Options {
  play: Players?,       // the side that you play, in place of the seal or a save's own
  seed: u64?,           // lay out the same sea as an earlier game
  breath: FullBreath?,  // handicap the orcas with a full breath of N in place of 6
  load: cli.AnyText?,   // resume a saved game
}
  where seed is none or load is none,
    "--load can't be used with --seed, since a record has its own",
    breath is none or load is none, "--load can't be used with --breath, since a record has its own"

// `load` isn't a cli.File, which would refuse a save whose name starts with a hyphen.
Options is cli.Cli {
  play as "--play", seed as "--seed N", breath as "--breath N", load as "--load FILE"
}

fn print_lines(lines: [Text]) {
  for line in lines { Console.print(line) }
}

pub fn main() -> u8 {
  // If the program picks the seed, the seal has a safe answer to the computer's opening.
  claim before Session.new(first, _) {
    any cli.read<Options>(_, _, _, _, _) returned given {
      if given.seed is none and given.load is none { opening.can_be_answered(first.game()) }
    }
  }

  options = cli.read<Options>("floe") catch e { return cli.report(e) }
  start = if options.load is some(file) {
    save_format.parse_save(saves.load(system.any_path(file.text()))) catch e {
      return match e {
        BadLine(bad) => io.report(2, "floe: line {bad.number}: {system.unquoted_line(bad.reason)}")
        io.Error(error) => io.report(2, "floe: {error}")
      }
    }
  } else {
    full_breath = options.breath else max_breath
    seed = options.seed else opening.pick_seed(full_breath)
    Save { record: Record.new(seed, full_breath) }
  }

  Console.print("Waves Against the Floe, seed {start.record.seed}.")
  Console.print("Orcas X, Y and Z hunt the seal, @, as it flees east. Type help for the rules.")
  if options.load is not none {
    Console.print("Resumed after {story.turns(start.record.turns().size)}.")
  }

  var session = Session.new(start.record, options.play else start.players), input = io.stdin()
  print_lines(session.advance())
  while not session.is_over() {
    bytes = input.read_line() else break
    print_lines(session.answer(bytes.utf8_lossy()))
  }

  0
}
