// What the player has seen of each animal this season. The page is given these and never the rounds
// that they come from, so it can't show a card that isn't here.
import ./contest { Card, Move, Side }
import ./game { Game }
import ./herd { Seat, you }
import ./round { Bout, Round }
import ./season { Hour }

// A contest that has been paid out, as it went for the animal on `side`.
pub data Line {
  hour: Hour,
  opponent: Seat,
  side: Side,
  // The opener made the first of these, and they took turns.
  moves: List<Move>,
  gain: Int,
  // This is none if it wasn't shown.
  card: Card?,
  is_challenge: Bool = false,
}

// Every hand has either `low` or the card above it.
pub data CardPair { low: Int, is_crossed_off: Bool }

pub data Record { lines: List<Line>, pairs: List<CardPair> }

// This is none while it's too dark to see. Otherwise the stranger's pairs would put a name to it.
pub fn Record.of(game: Game, seat: Seat) -> Record? {
  spec rounds = game.season.earlier + [game.season.round]
  claim (result is none) == (seat != you and game.season.hour == :night and game.phase == :dueling)
  claim if result is some(record) {
    record.lines.size == Int(game.season.hour) + (if game.phase == :dueling { 0 } else { 1 })
      and every i, line in record.lines {
        Int(line.hour) == i and line.is_true_of(rounds[i], seat, game.season.weather().ferns)
      }
  }

  claim if result is some(record) {
    record.pairs.size == 5 and every i, pair in record.pairs {
      is_shown = any line in record.lines { line.card is some(card) and (card - 1) / 2 == i }
      is_held = seat == you and (game.your_card() - 1) / 2 == i
      pair.low == 2 * i + 1 and pair.is_crossed_off == (is_shown or is_held)
    }
  }

  if seat != you and game.is_dark() { return none }
  played = paid_out(game)
  ferns = game.season.weather().ferns
  lines = List.filled_by(played.size, i => line_in(played[i], Hour.all[i], seat, ferns))
  held = if seat == you { some(game.your_card()) } else { none }
  Record { lines, pairs: pairs_after(lines, held) }
}

pub fn Record.of_rival(game: Game) -> Record? {
  claim (result is none) == (game.season.hour == :night and game.phase == :dueling)

  Record.of(game, game.season.round.rival_seat())
}

fn paid_out(game: Game) -> List<Round> {
  earlier = game.season.earlier
  if game.phase == :dueling { earlier } else { earlier + [game.season.round] }
}

fn line_in(round: Round, hour: Hour, seat: Seat, ferns: u8) -> Line {
  claim result.hour == hour and result.is_true_of(round, seat, ferns)

  (bout, side) = round.place_of(seat)
  is_yours = bout.opener == you or bout.answerer == you
  is_shown = is_yours or bout.contest.moves.last() == :lock_horns
  Line {
    hour,
    opponent: bout.seat(side.other()),
    side,
    moves: bout.contest.moves,
    gain: round.gain_with_forfeit(bout, side, ferns),
    card: if is_shown { bout.contest.fighter(side).card } else { none },
    is_challenge: round.is_challenge and is_yours,
  }
}

fn pairs_after(lines: [Line], held: Card?) -> List<CardPair> {
  List.filled_by(Hour.all.size, i => {
    low = 2 * i + 1
    is_shown = lines.any(line => line.card == low or line.card == low + 1)
    CardPair { low, is_crossed_off: is_shown or held == low or held == low + 1 }
  })
}

spec fn Line.is_true_of(self, round: Round, seat: Seat, ferns: u8) -> Bool {
  any bout in round.bouts() {
    is_shown = seat == you or @opponent == you or @moves.last() == :lock_horns
    bout.seat(@side) == seat
      and bout.seat(@side.other()) == @opponent
      and @moves == bout.contest.moves
      and @gain == bout.contest.gain(@side, ferns) + round.forfeit_to(seat)
      and @is_challenge == (round.is_challenge and (seat == you or @opponent == you))
      and @card == if is_shown { some(bout.contest.fighter(@side).card) } else { none }
  }
}

// A forfeit only moves energy. Whatever happened in the player's contest, the two animals have just
// the ferns more between them, and each one's record gives the change in its standing.
pub proof fn forfeit_only_moves_energy(game: Game, yours: Record, theirs: Record) {
  spec (round, hour) = (game.season.round, Int(game.season.hour))
  spec rival = round.rival_seat()

  require game.phase != :dueling
  require Record.of(game, you) == yours and Record.of(game, rival) == theirs

  claim yours.lines[hour].gain + theirs.lines[hour].gain == game.season.weather().ferns
  claim if game.energy() returns energy {
    energy[you] == round.energy[you] + yours.lines[hour].gain
      and energy[rival] == round.energy[rival] + theirs.lines[hour].gain
  }
}

// Whoever counts cards by a record is never misled. Each card in it is the one that the animal was
// dealt, and no pair is crossed off while its card has yet to be played, unless the player holds
// it.
pub proof fn never_misleads(game: Game, seat: Seat, record: Record, index: Int, card: Card) {
  require Record.of(game, seat) == record
  require 0 <= index < 5 and game.season.card_of(seat, index) == card
  claim if record.lines.get(index) is some(line) { line.card is none or line.card == card }
  claim if index >= record.lines.size and not (seat == you and index == Int(game.season.hour)) {
    not record.pairs[(card - 1) / 2].is_crossed_off
  }

  prove every i, line in record.lines {
    line.card is none or line.card == game.season.card_of(seat, i)
  } by {
    season.plays_what_was_dealt(game.season, i)
  }

  prove game.season.card_of(you, Int(game.season.hour)) == game.your_card()
  prove every i in 0..index {
    game.season.card_of(seat, i) is some(past) and (past - 1) / 2 != (card - 1) / 2
  } by {
    season.deals_each_pair_once(game.season, seat, i, index)
  }
}

// Two seasons that looked alike make the same records, whatever the cards that weren't shown, and
// whatever is going on in a round that hasn't been paid out.
pub proof fn keeps_secrets(one: Game, other: Game, seat: Seat) {
  spec (here, there) = (paid_out(one), paid_out(other))

  require one.season.number == other.season.number and one.season.hour == other.season.hour
  require one.phase == other.phase and one.your_card() == other.your_card()
  require every i, round in here { looks_like(round, there[i]) }

  claim Record.of(one, seat) == Record.of(other, seat)

  if Record.of(one, seat) is some(first) and Record.of(other, seat) is some(second) {
    prove every i, line in first.lines { line == second.lines[i] } by {
      alike_lines(here[i], there[i], seat, one.season.weather().ferns, line, second.lines[i])
    }
  }
}

proof fn alike_lines(one: Round, other: Round, seat: Seat, ferns: u8, first: Line, second: Line) {
  require looks_like(one, other) and first.hour == second.hour
  require first.is_true_of(one, seat, ferns) and second.is_true_of(other, seat, ferns)
  claim first == second
}

spec fn looks_like(one: Round, other: Round) -> Bool {
  one.is_challenge == other.is_challenge
    // The player's own energy, which is always on show, can limit the forfeit.
    and (if one.is_challenge { one.energy[you] == other.energy[you] })
    and one.others.size == other.others.size
    and went_alike(one.yours, other.yours, true)
    and every i, bout in one.others {
      went_alike(bout, other.others[i], bout.contest.moves.last() == :lock_horns)
    }
}

spec fn went_alike(one: Bout, other: Bout, are_cards_shown: Bool) -> Bool {
  one.contest.moves == other.contest.moves
    and one.contest.ending == other.contest.ending
    and every side: Side {
      (here, there) = (one.contest.fighter(side), other.contest.fighter(side))
      one.seat(side) == other.seat(side)
        and here.stake == there.stake
        and if are_cards_shown { here.card == there.card }
    }
}
