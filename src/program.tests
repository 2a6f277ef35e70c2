// Lets tests run the real main on a simulated machine.
import server/scenarios { CommandResult, run_command }
import ./main

const screens = embed "../test/screens/"

pub fn with_program(scene: fn()) { scenarios.run(main.main, autostart: false, scene) }

// Expects the program to print just what this file in test/screens holds.
pub fn expect_screen(arguments: Str, input: Str, file: Str) {
  (_, screen) = screens.first_where(((name, _)) => name == file) else panic("no screen: {file}")
  expect run_command(arguments, input: input) == CommandResult { stdout: screen.utf8_lossy() }
}
