// Puts what happened, and why a move was refused, into words.
import ./game { Ending }
import ./geometry { Square }
import ./ice { Pack }
import ./notation
import ./pod { Orders, Pod, names }
import ./record
import ./saves
import ./seal
import ./waves { Impact }

fn squares(count: Int) -> Text { count.with_noun("square", "squares") }

pub fn turns(count: Int) -> Text { count.with_noun("turn", "turns") }

// Joins words as in "X, Y and Z".
fn listed(words: [Text]) -> Text {
  last = words.size - 1
  if last == 0 { words[0] } else { "{words[..last].join(", ")} and {words[last]}" }
}

fn wave_line(impact: Impact, orcas: Pod) -> Text {
  wave = impact.wave
  var makers = List<Text>()
  for index, orca in orcas {
    if wave.finishes.any(finish => finish.at == orca.at) { makers.push("{names[index]}") }
  }

  var effects = List<Text>()
  if impact.washed > 0 {
    effects.push("washes the seal {squares(impact.washed)} along")
  }

  if impact.cracked_lines > 0 {
    effects.push("cracks {impact.cracked_lines.with_noun("weak line", "weak lines")}")
  }

  if impact.flattened_ridges > 0 {
    effects.push("flattens {impact.flattened_ridges.with_noun("ridge", "ridges")}")
  }

  if impact.pushed_floes > 0 {
    effects.push("pushes {impact.pushed_floes.with_noun("floe", "floes")}")
  }

  if effects.is_empty() { effects.push("does no harm") }
  verb = if makers.size == 1 { "sends" } else { "send" }
  "{listed(makers)} {verb} a wave of height {wave.height()} {wave.direction().name}. It {listed(effects)}."
}

// `pack` is the ice before the waves, and `orcas` is the pod after its turn.
pub fn orca_turn(orders: Orders, pack: Pack, orcas: Pod, impacts: [Impact]) -> List<Text> {
  var deeds = List<Text>()
  for index, order in orders {
    deed = match order {
      :breathe => if pack.has_ice(orcas[index].at) { "can't get air" } else { "breathes" }
      :swim(to) => "swims to {to.name()}"
      :run(direction, length) => {
        verb = if orcas[index].long_run is none { "runs" } else { "starts a long run" }
        "{verb} {length} {direction.name}"
      }
      :carry_on => "finishes its long run"
    }

    deeds.push("{names[index]} {deed}")
  }

  ["{listed(deeds)}."] + impacts.map(impact => wave_line(impact, orcas))
}

pub fn seal_turn(move: seal.Move, from: Square) -> Text {
  :go(to) = move else return "The seal drifts east with its floe."
  if to == from { return "The seal lies still." }
  if to.is_ashore() { "The seal lunges for the beach." } else { "The seal shifts to {to.name()}." }
}

pub const thawed = "The thaw melts the ice under it."

// Returns none if there's nothing to warn of.
pub fn warning_line(deadly: [seal.Move]) -> Text? {
  places = deadly.filter_map(move => if move is :go(to) { to.name() } else { none })
  var dangers = List<Text>()
  if not places.is_empty() { dangers.push("at {listed(places)}") }
  if deadly.has(:drift) { dangers.push("after a drift") }
  if dangers.is_empty() { return none }
  "Beware! The next wave could sink the seal {dangers.join(", or ")}."
}

pub table ending_line(ending: Ending) -> Str {
  :shore  => "SHORE! The seal hauls out on the beach, and the orcas go hungry."
  :splash => "SPLASH! The seal is in the water, and the orcas have won."
}

table record_refusal(refusal: record.Refusal) -> Str {
  :nothing_to_undo => "There's nothing to undo."
  :nothing_to_redo => "There's nothing to redo."
  :chase_over      => "The chase is over."
}

fn save_refusal(refusal: saves.Refusal) -> Text {
  match refusal {
    :bad_name => "A name is 1 to {saves.longest_name} letters, digits or hyphens."
    :not_written(file) => "Can't save to {file}."
  }
}

table seal_refusal(refusal: seal.Refusal) -> Str {
  :too_far      => "The seal can go only two steps in a turn."
  :no_footing   => "There's no ice there."
  :ridge_in_way => "A ridge is in the way. The seal has to stop on it first."
  :floe_stuck   => "The floe can't drift, as the ice is jammed against the shore."
}

fn orca_refusal(refusal: pod.Refusal) -> Text {
  name = names[refusal.orca]
  match refusal.obstacle {
    :too_far(to) => "{name} can't reach {to.name()}: a swim is at most {pod.swim_range} steps."
    :no_open_water(to) => "{name} can't come up at {to.name()}, which isn't open water."
    :too_short => "{name} needs a run of at least {squares(pod.shortest_run)}."
    :out_of_breath(length, breath) => "{name} can't run {length} with a breath of {breath}."
    :no_room(square) => {
      obstacle = if square.is_at_sea() { "ice at {square.name()}" } else { "the edge of the sea" }
      "{name} has no room for that run, because of {obstacle}."
    }
    :not_running => "{name} isn't on a long run."
    :crowded(square) => "Two orcas would end the turn at {square.name()}."
  }
}

pub data Refused { reason: Text }

// Makes the attempt, and if it's refused, fails with the reason in words.
pub fn explaining<T>(
  attempt: fn() -> T fails notation.Mistake | pod.Refusal | seal.Refusal | record.Refusal | saves.Refusal,
) -> T {
  attempt() catch e {
    reason: Text = match e {
      notation.Mistake(mistake) => mistake.message
      pod.Refusal(refusal) => orca_refusal(refusal)
      seal.Refusal(refusal) => seal_refusal(refusal)
      record.Refusal(refusal) => record_refusal(refusal)
      saves.Refusal(refusal) => save_refusal(refusal)
    }

    fail Refused { reason }
  }
}
