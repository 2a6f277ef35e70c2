// Works out what "Beware!" names.
import ./game { Game }
import ./geometry { Square }
import ./pod
import ./seal
import ./threats { find_threats, threats_tell_danger }

// The squares in the seal's reach on which one wave would sink it. The thaw comes between
// the seal's move and the wave, so this goes by the ice that will be left.
pub fn traps(game: Game) -> List<Square> {
  require game.to_move == :seal
  claim every to: Square {
    result.has(to)
      == (seal.is_in_reach(game.pack, game.seal, to)
        and pod.one_wave_can_sink(game.pod, game.thawed_pack(), to))
  }

  left = game.thawed_pack()
  threats = find_threats(game.pod, left)
  proof threats_tell_danger(game.pod, left, threats)
  seal.destinations(game.pack, game.seal).filter(to => {
    left.has_ice(to) and threats.any(threat => threat.wave.forecast(left, to) is none)
  })
}

// A drift moves the ice too, so the orcas' runs are found anew.
pub fn is_drift_a_trap(game: Game) -> Bool {
  require game.ending() is none and game.to_move == :seal
  claim result
    == (game.after_move(:drift) is some(after)
      and pod.one_wave_can_sink(after.pod, after.pack, after.seal))

  drifted = game.after_move(:drift) else return false
  threats = find_threats(drifted.pod, drifted.pack)
  proof threats_tell_danger(drifted.pod, drifted.pack, threats)
  drifted.pack.has_ice(drifted.seal)
    and threats.any(threat => threat.wave.forecast(drifted.pack, drifted.seal) is none)
}
