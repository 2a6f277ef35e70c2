// The state of a chase, and the two kinds of turn that change it.
import ./geometry { Square, lies_ahead }
import ./ice { Pack }
import ./pod { FullBreath, Orders, Pod, max_breath }
import ./seal
import ./waves { Impact }

// Without the thaw, orcas could drive the seal back for ever, and the chase would never end.
pub const thaw_round = 31
pub const thaw_speed = 2  // In columns a round, from the west.

pub type Side = orcas | seal
pub type Ending = shore | splash
pub type Turn = orcas(Orders) | seal(seal.Move)

pub table Turn.side(self) -> Side {
  :orcas(_) => :orcas
  :seal(_)  => :seal
}

pub type Game {
  pub readonly pack: Pack,
  pub readonly pod: Pod,
  pub readonly full_breath: FullBreath = max_breath,
  pub readonly seal: Square,
  pub readonly to_move: Side = :orcas,
  pub readonly round: Int = 1,
}
  // No chase outlasts round 50.
  claim 1 <= @round <= 50
  claim pod.are_apart(@pod)
  claim every orca in @pod { orca.breath <= @full_breath }
  claim every method { @full_breath == old @full_breath }

pub fn Game.new(
  take pack: Pack,
  orcas: Pod,
  seal_at: Square,
  full_breath: FullBreath = max_breath,
) -> Game {
  proved require pod.are_apart(orcas)
  proved require every orca in orcas { orca.breath <= full_breath }

  Game { pack, pod: orcas, full_breath, seal: seal_at }
}

pub fn Game.ending(self) -> Ending? {
  if @seal.is_ashore() { :shore } else if @pack.has_ice(@seal) { none } else { :splash }
}

// How many columns will have melted when the seal has made its move in this round.
pub fn Game.thawed_columns(self) -> Int { max(@round - thaw_round + 1, 0) * thaw_speed }

// The ice that this round's thaw will leave, unless the seal drifts.
pub fn Game.thawed_pack(self) -> Pack {
  claim every square: Square {
    result.at(square) == if square.column < 2 * (@round - 30) { none } else { @pack.at(square) }
  }

  var left = copy @pack
  left.melt_west_of(@thawed_columns())
  left
}

// Returns what each wave did, in order.
pub fn Game.move_orcas(edit self, orders: Orders) -> List<Impact> {
  require @ending() is none and @to_move == :orcas

  // The turn: it's played just when the orders are legal, and a refusal changes nothing.
  claim succeeds == pod.are_legal(old @pod, orders, old @pack)
  claim if fails { identical(self, old self) }
  claim if succeeds { @to_move == :seal and @round == old @round }

  // The orcas: each pays for its run in breath, and gets air only in open water.
  claim if succeeds { pod.is_within_breath(old @pod, orders) }
  claim if succeeds { pod.all_pay_their_way(old @pod, orders, @pod) }
  claim if succeeds {
    pod.breathe_only_in_water(old @pod, orders, old @pack, @full_breath, @pod)
  }

  // The waves: those that these orders raise all strike, until the chase ends.
  claim if succeeds { waves.Wave.strike.calls.size == result.size }
  claim if succeeds {
    result.map(impact => impact.wave).is_prefix_of(waves.combine(pod.runs_ended(old @pod, orders)))
  }

  claim if succeeds and @ending() is none {
    waves.are_raised_by(result.map(impact => impact.wave), pod.runs_ended(old @pod, orders))
  }

  claim if succeeds {
    every impact in result {
      impact.wave.height() == pod.height_ordered(old @pod, orders, impact.wave.finishes)
    }
  }

  // The ice: none is made, and only cracks take any away.
  claim @pack.squares.size <= (old @pack).squares.size
  claim ice.loses_only_weak_ice(old @pack, @pack)
  claim if succeeds and result.all(impact => impact.cracked_lines == 0) {
    @pack.squares.size == (old @pack).squares.size
  }

  // The outcome: the seal and the ice end as the last wave left them, or with none, as they were.
  claim if succeeds and result.is_empty() { identical(@pack, old @pack) and @seal == old @seal }
  claim if succeeds and result.last() is some(impact) {
    @seal == impact.seal
      and any waves.Wave.strike(_, pack) returned last { last == impact and identical(pack, @pack) }
  }

  // The splash: a wave that strikes alone sinks the seal just when the rules say that it does.
  claim every wave: waves.Wave {
    if pod.raises_only(old @pod, orders, old @pack, wave) {
      (@ending() == :splash) == wave.sinks(old @pack, old @seal)
    }
  }

  finishes = pod.obey(edit @pod, orders, @pack, @full_breath)
  var impacts = List<Impact>()
  for wave in waves.combine(finishes) {
    // Without this step, only the longer search proves what `lifts_add_up` requires.
    prove every run in wave.finishes { finishes.has(run) }
    proof waves.lanes_in_order(wave.finishes)
    proof pod.lifts_add_up(old @pod, orders, wave.finishes)
    impact = wave.strike(edit @pack, @seal)
    @seal = impact.seal
    impacts.push(impact)
    if @ending() is not none { break }
  }

  @to_move = :seal
  impacts
}

pub fn Game.move_seal(edit self, move: seal.Move) {
  require @ending() is none and @to_move == :seal
  claim if fails { identical(self, old self) }
  claim if succeeds and @ending() is none { @round == old @round + 1 }
  claim if succeeds { @to_move == :orcas }
  claim @pod == old @pod
  claim if move is :go(to) { succeeds == seal.is_in_reach(old @pack, old @seal, to) }
  claim if succeeds and move is :go(to) {
    @seal == to and identical(@pack, (old self).thawed_pack())
  }

  // A drift takes the seal one square east, on its ice. Only ice against the shore can jam it.
  claim if succeeds and move == :drift {
    lies_ahead(@seal, old @seal, :east, 1) and not @seal.is_ashore()
  }

  claim if fails and move == :drift {
    any square, _ in @pack.squares { square.column == 39 }
  }

  // Until the thaw, the seal's own move never puts it in the water.
  claim if old @round <= 30 { @ending() != :splash }
  claim @pack.squares.size <= (old @pack).squares.size
  claim if old @round <= 30 {
    every kind: ice.Ice { @pack.amount(kind) == (old @pack).amount(kind) }
  }

  claim if succeeds {
    every square, _ in @pack.squares { square.column >= 2 * (old @round - 30) }
  }

  match move {
    :go(to) => {
      if seal.refusal(@pack, @seal, to) is some(reason) { fail reason }
      @seal = to
    }
    :drift => {
      if @pack.push(@seal, :east).is_empty() { fail seal.Refusal.floe_stuck }
      @seal = @seal.step(:east)
    }
  }

  @pack.melt_west_of(@thawed_columns())
  @to_move = :orcas
  if @ending() is none { @round += 1 }
}

// The game as the seal's move would leave it, or none if the move is refused.
pub fn Game.after_move(self, move: seal.Move) -> Game? {
  claim if move is :go(to) { (result is not none) == seal.is_in_reach(@pack, @seal, to) }

  var after = copy self
  after.move_seal(move) catch seal.Refusal(_) { return none }
  after
}

// Returns what each of the turn's waves did.
pub fn Game.play(edit self, turn: Turn) -> List<Impact> {
  match turn {
    :orcas(orders) => @move_orcas(orders)
    :seal(move) => {
      @move_seal(move)
      []
    }
  }
}
