// What the page says about a contest.
import ./rules/contest { Move, Side }
import ./rules/game { Game }
import ./rules/habits { Style }
import ./rules/record { Line }
import ./rules/round { full_forfeit }

pub fn capitalized(word: Str) -> Text { word[..1].upper_ascii() + word[1..] }

pub table move_name(move: Move) -> Str {
  :yield      => "Yield"
  :lock_horns => "Lock horns"
  :bellow     => "Bellow"
  :paw        => "Paw"
  :charge     => "Charge"
}

pub fn style_name(style: Style) -> Text { capitalized(style.name) }

pub fn possessive(name: Str) -> Text {
  if name == "You" { "Your" } else { "{name}'s" }
}

pub fn rival_name(game: Game) -> Text { game.rival()?.name else "A stranger" }

// What a move would cost the player, or why they can't make it.
pub fn move_cost(game: Game, move: Move) -> Text {
  (round, standoff) = (game.season.round, game.contest().standoff())
  if not standoff.allows(move) {
    stage = move.threat else return "no threat yet"
    return if Int(stage) <= Int(standoff.stage) { "too late" } else { "limit is {standoff.limit}" }
  }

  price = round.price_of(move)
  loss = "lose {price.loss}"
  if move == :yield { return loss }
  staked = "{if move == :lock_horns { "match" } else { "stake" }} {price.stake}"
  if round.is_challenge { "{staked}, {loss}" } else { staked }
}

// The latest thing to happen in a contest that hasn't been paid out.
pub fn commentary(game: Game) -> Text {
  (duel, rival) = (game.contest(), rival_name(game))
  move = duel.moves.last() else {
    return if game.season.round.is_your_turn() { "You go first." } else { "{rival} sizes you up…" }
  }

  mover = duel.turn.other()
  (who, s) = if mover == game.season.round.your_side() { ("You", "") } else { (rival[..], "s") }
  stake = duel.fighter(mover).stake
  match move {
    :yield => "{who} back{s} away."
    :lock_horns => "{who} lock{s} horns!"
    :bellow => "{who} bellow{s}, staking {stake}."
    :paw => "{who} paw{s} the ground, staking {stake}."
    :charge => "{who} charge{s}, staking {stake}!"
  }
}

pub fn prompt(game: Game) -> Str {
  duel = game.contest()
  if duel.moves.is_empty() and game.season.number == 1 and game.season.hour == :dawn {
    return "Cards run from 1 to 10, and your rival can't see yours. Scare it off, or be stronger when horns meet."
  }

  if duel.moves.is_empty() { return "Make a threat, or yield." }
  if Move.all.any(move => move.threat is not none and duel.allows(move)) {
    "Yield, lock horns to compare cards, or make a greater threat."
  } else {
    "Yield, or lock horns to compare cards."
  }
}

// How a contest ended, now that both cards are face up.
pub fn verdict(game: Game) -> Text {
  round = game.season.round
  (yours, rival) = (game.your_card(), rival_name(game))
  theirs = game.rival_card() else panic("a contest has no verdict until it's settled")
  some(:yielded(winner)) = game.contest().ending else {
    if yours == theirs { return "A dead heat, at {yours} each." }
    if yours > theirs { return "Your {yours} beats {rival}'s {theirs}!" }
    return "{rival}'s {theirs} beats your {yours}."
  }

  if winner == round.your_side() {
    if yours < theirs {
      "Your {yours} scared off {rival}'s {theirs}!"
    } else {
      "{rival} yields to your {yours}."
    }
  } else if yours > theirs {
    "You let {rival}'s {theirs} scare off your {yours}!"
  } else {
    "You yield to {rival}'s {theirs}."
  }
}

pub fn payout(game: Game) -> Text {
  round = game.season.round
  ferns = game.season.weather().ferns
  gain = round.gain_with_forfeit(round.yours, round.your_side(), ferns)
  winner = game.contest().winner() else {
    return if gain == 0 {
      "You keep your stake."
    } else {
      "You keep your stake, and gain {gain} from the ferns."
    }
  }

  if winner != round.your_side() { return loss(game, -gain) }
  if ferns == 0 { return "You gain {gain} energy." }
  "You gain {gain} energy: {round.rival_fighter().stake} from your rival and {ferns} from the ferns."
}

fn loss(game: Game, total: Int) -> Text {
  if not game.season.round.is_challenge { return "You lose {total} energy." }
  forfeit = game.season.round.forfeit_paid()
  if forfeit == 0 {
    return "You lose {total} energy, and have nothing left for the forfeit."
  }

  shortfall = if forfeit < full_forfeit { " That's all you had." } else { "" }
  "You lose {total} energy, of which {forfeit} is the forfeit.{shortfall}"
}

pub fn forfeit_warning() -> Text {
  "If you lose, you pay your rival a forfeit of {full_forfeit} energy on top of your stake, "
    + "or all that you have left if that's less."
}

pub fn challenge_status(game: Game) -> Str {
  if game.phase == :dueling and game.season.round.is_challenge {
    return "This contest is your challenge, so each loss includes the forfeit."
  }

  if not game.season.has_challenge() { return "You've spent this season's challenge." }
  if game.season.hour is :dusk | :night { return "It's too late to use this season's challenge." }
  if game.is_time_to_challenge() and game.challengeable().is_empty() {
    return "You still have this season's challenge, but you're first, so there's nobody to challenge."
  }

  "You still have this season's challenge."
}

table move_made(move: Move) -> Str {
  :yield      => "yielded"
  :lock_horns => "locked horns"
  :bellow     => "bellowed"
  :paw        => "pawed"
  :charge     => "charged"
}

// Who made which moves, in a line of the record of the animal called `name`.
pub fn story(line: Line, name: Str, opponent: Str) -> Text {
  var parts = List<Text>(), mover = Side.opener
  for turn, move in line.moves {
    who = if mover == line.side { name } else { opponent }
    parts.push("{if who == "You" and turn > 0 { "you" } else { who }} {move_made(move)}")
    mover = mover.other()
  }

  parts.join(", ")
}

pub fn outcome(gain: Int) -> Text {
  if gain > 0 { "won {gain}" } else if gain < 0 { "lost {-gain}" } else { "no change" }
}
