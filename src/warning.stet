// Works out what "Beware!" names.
import ./game { Game }
import ./geometry { Square }
import ./pod
import ./seal
import ./threats { Threats }

// The squares in the seal's reach on which one wave would sink it. The thaw comes between
// the seal's move and the wave, so this goes by the ice that will be left.
pub fn traps(game: Game) -> List<Square> {
  require game.to_move == :seal
  claim every to: Square {
    result.has(to)
      == (seal.is_in_reach(game.pack, game.seal, to)
        and pod.one_wave_can_sink(game.pod, game.thawed_pack(), to))
  }

  left = game.thawed_pack()
  threats = Threats(game.pod, left)
  seal.destinations(game.pack, game.seal).filter(to => threats.can_sink(to))
}

// A drift moves the ice too, so the orcas' runs are found anew.
pub fn is_drift_a_trap(game: Game) -> Bool {
  require game.ending() is none and game.to_move == :seal
  claim result
    == (game.after_move(:drift) is some(after)
      and pod.one_wave_can_sink(after.pod, after.pack, after.seal))

  drifted = game.after_move(:drift) else return false
  Threats(drifted.pod, drifted.pack).can_sink(drifted.seal)
}
