// Works out what "Beware!" names.
import ./game { Game }
import ./geometry { Square }
import ./pod
import ./seal { Move }
import ./threats { Threats }

// The seal's moves after which one wave could sink it. The thaw comes between the move and the
// wave, so this goes by the ice that will be left.
pub fn deadly_moves(game: Game) -> List<Move> {
  require game.ending() is none and game.to_move == :seal
  claim every to: Square {
    result.has(:go(to))
      == (seal.is_in_reach(game.pack, game.seal, to)
        and pod.one_wave_can_sink(game.pod, game.thawed_pack(), to))
  }

  claim result.has(:drift)
    == (game.after_move(:drift) is some(after)
      and pod.one_wave_can_sink(after.pod, after.pack, after.seal))

  left = game.thawed_pack()
  threats = Threats(game.pod, left)
  squares = seal.destinations(game.pack, game.seal).filter(to => threats.can_sink(to))
  var deadly = squares.map(to => Move.go(to))

  // A drift moves the ice too, so the orcas' runs are found anew.
  if game.after_move(:drift) is some(drifted)
      and Threats(drifted.pod, drifted.pack).can_sink(drifted.seal) {
    deadly.push(:drift)
  }

  deadly
}
