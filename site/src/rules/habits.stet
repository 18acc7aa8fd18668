// The habits that an animal is born with, and how they turn a card into a move.
import random { Rng }
import ./contest { Card, Contest, Move, Side, Stage, Standoff, mover_at, stage_at, top_card }

pub type Bluff = Int where 0 <= it <= 6
pub type Pride = Int where 5 <= it <= top_card
pub type Caution = Int where 0 <= it <= 7
pub type Temper = Int where 1 <= it <= 3

pub data Habits {
  // It threatens with any card this weak or weaker.
  bluff: Bluff,
  // It threatens with any card this strong or stronger, and needs one more for each stage reached.
  pride: Pride,
  // Otherwise it stands its ground with a card this strong, and again one more for each stage.
  caution: Caution,
  // Its threats leap this many stages.
  temper: Temper,
}

// A style is only a name for habits that are alike. The first herd is made of these founders.
pub table Style | founder: Habits {
  bully         | Habits { bluff: 4, pride: 6, caution: 4, temper: 2 }
  coward        | Habits { bluff: 0, pride: 7, caution: 5, temper: 2 }
  proud         | Habits { bluff: 0, pride: 5, caution: 2, temper: 3 }
  stubborn      | Habits { bluff: 0, pride: 9, caution: 1, temper: 1 }
}

pub fn Habits.style(self) -> Style {
  if @bluff >= 2 { return :bully }
  if @caution >= 4 { return :coward }
  if @pride <= 7 { :proud } else { :stubborn }
}

// This is all that a rival decides by. It isn't given the other card, and it throws no dice.
pub fn Habits.choose(self, card: Card, standoff: Standoff) -> Move {
  spec can_threaten = any move: Move { move.threat is not none and standoff.allows(move) }
  spec is_bold = card <= @bluff or card == top_card or card - Int(standoff.stage) >= @pride
  spec is_steady = card == top_card or card - Int(standoff.stage) >= @caution
  claim standoff.allows(result)
  claim if is_bold and can_threaten { result.threat is not none }
  claim if is_bold and can_threaten and standoff.limit >= Stage.charge.price {
    result.threat is some(stage) and Int(stage) == min(Int(standoff.stage) + @temper, 3)
  }

  claim if not (is_bold and can_threaten) and standoff.limit >= Stage.bellow.price {
    ground: Move = if standoff.stage == :stare { :bellow } else { :lock_horns }
    result == if is_steady { ground } else { :yield }
  }

  pressure = Int(standoff.stage)
  if card <= @bluff or card >= min(@pride + pressure, top_card) {
    if greatest_threat(standoff, pressure + @temper) is some(threat) { return threat }
  }

  if card < min(@caution + pressure, top_card) { return :yield }
  if standoff.allows(:lock_horns) { return :lock_horns }
  greatest_threat(standoff, 1) else :yield
}

fn greatest_threat(standoff: Standoff, furthest_stage: Int) -> Move? {
  if furthest_stage >= 3 and standoff.allows(:charge) { return :charge }
  if furthest_stage >= 2 and standoff.allows(:paw) { return :paw }
  if standoff.allows(:bellow) { :bellow } else { none }
}

// The move that an animal with these habits makes when it's its turn.
internal fn Habits.next_move(self, contest: Contest) -> Move {
  @choose(contest.fighter(contest.turn).card, contest.standoff())
}

// Whether every move that one side has made is the one that these habits choose.
pub spec fn Habits.explains(self, contest: Contest, side: Side) -> Bool {
  every turn, move in contest.moves {
    standoff = Standoff { ..contest.standoff(), stage: stage_at(contest.moves, turn) }
    if mover_at(turn) == side { move == @choose(contest.fighter(side).card, standoff) }
  }
}

// Two contests that look alike to an animal get the same move, whatever its rival holds.
pub proof fn nobody_peeks(habits: Habits, one: Contest, other: Contest) {
  require one.fighter(one.turn).card == other.fighter(other.turn).card
  require one.stage == other.stage
  require one.opener.energy == other.opener.energy
  require one.answerer.energy == other.answerer.energy
  claim habits.next_move(one) == habits.next_move(other)
}

// How many notches apart two sets of habits are.
pub fn Habits.distance(self, other: Habits) -> Int {
  (@bluff - other.bluff).abs()
    + (@pride - other.pride).abs()
    + (@caution - other.caution).abs()
    + (@temper - other.temper).abs()
}

// A calf's habits. In about one calf out of three, one of them slips by a notch.
pub fn Habits.passed_on(self, edit rng: Rng) -> Habits {
  claim result.distance(self) <= 1

  slip = if rng.below(2) == 0 { -1 } else { 1 }
  match rng.below(12) {
    0 => Habits { ..self, bluff: Bluff.of(@bluff + slip) else @bluff }
    1 => Habits { ..self, pride: Pride.of(@pride + slip) else @pride }
    2 => Habits { ..self, caution: Caution.of(@caution + slip) else @caution }
    3 => Habits { ..self, temper: Temper.of(@temper + slip) else @temper }
    else => self
  }
}

// One of the player's decisions.
pub data Choice { card: Card, standoff: Standoff, move: Move }

// The player has no habits to pass on but the ones that they show. These are the habits that would
// have made the most of the same choices. A season's moves leave a lot open, so among those it
// takes the ones shown before, or else the nearest founder's, or else the nearest of all.
pub fn shown_by(choices: [Choice], before: Habits) -> Habits {
  claim result.fits_best(choices, before)

  // Whoever plays just as one founder would, and as no other would, is known by its style, unless
  // they have also played just as they did before.
  claim every style: Style {
    is_like_no_other = every other: Style { other.founder.would_make(choices) == (other == style) }
    if is_like_no_other and not before.would_make(choices) { result.style() == style }
  }

  best = every_habit().min_by(habits => {
    founder = Style.all.find_where(style => style.founder == habits)
    (
      habits.misses(choices),
      habits != before,
      founder is none,
      habits.distance(before),
      founder else 0,
    )
  })

  best else before
}

pub spec fn Habits.fits_best(self, choices: [Choice], before: Habits) -> Bool {
  every other: Habits {
    @agreement(choices) > other.agreement(choices)
      or (@agreement(choices) == other.agreement(choices) and not other.comes_ahead(self, before))
  }
}

// Which of two sets of habits is taken, if they fit equally well.
spec fn Habits.comes_ahead(self, other: Habits, before: Habits) -> Bool {
  if self == before or other == before { return other != before }
  if @is_founders() != other.is_founders() { return @is_founders() }
  if @distance(before) != other.distance(before) {
    return @distance(before) < other.distance(before)
  }

  any first: Style {
    any second: Style {
      self == first.founder and other == second.founder and Int(first) < Int(second)
    }
  }
}

spec fn Habits.is_founders(self) -> Bool {
  any style: Style { self == style.founder }
}

spec fn Habits.would_make(self, choices: [Choice]) -> Bool { @agreement(choices) == choices.size }

// How many of these choices an animal with these habits would have made too.
pub spec fn Habits.agreement(self, choices: [Choice]) -> Int {
  choices.count(choice => @choose(choice.card, choice.standoff) == choice.move)
}

fn Habits.misses(self, choices: [Choice]) -> Int {
  claim result == choices.size - @agreement(choices)

  choices.count(choice => @choose(choice.card, choice.standoff) != choice.move)
}

fn every_habit() -> List<Habits> {
  claim every habits: Habits { result.has(habits) }

  var all = List<Habits>()
  for bluff in 0..=6 {
    for pride in 5..=top_card {
      for caution in 0..=7 {
        for temper in 1..=3 { all.push(Habits { bluff, pride, caution, temper }) }
      }
    }
  }

  all
}
