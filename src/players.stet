// The sides that people play. The computer takes the rest.
import ./game { Side }

pub type Players = seal | orcas | both | neither

pub table is_human(players: Players, side: Side) -> Bool {
  :both  | _      => true
  :seal  | :seal  => true
  :orcas | :orcas => true
  _      | _      => false
}
