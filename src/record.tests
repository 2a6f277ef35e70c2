// Lets a test start from a position of its own. No seed gives that, so this record can't be loaded.
pub fn starting_at(take position: Game) -> Record {
  Record { seed: 0, full_breath: position.full_breath, games: [position] }
}
