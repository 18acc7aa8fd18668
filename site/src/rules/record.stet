// What the player has seen of each animal this season. The page is given these and never the rounds
// that they come from, so it can't show a card that isn't here.
import ./contest { Card, Move, Side }
import ./game { Game }
import ./herd { Seat, you }
import ./round { Bout, Round }
import ./season { Hour }

// A contest that has been paid out, as it went for the animal on `side`.
pub data Line {
  hour: Hour,
  opponent: Seat,
  side: Side,
  // The opener made the first of these, and they took turns.
  moves: List<Move>,
  gain: Int,
  // This is none if it wasn't shown.
  card: Card?,
  is_challenge: Bool = false,
}

// Every hand has either `low` or the card above it.
pub data CardPair { low: Int, is_crossed_off: Bool }

pub data Record { lines: List<Line>, pairs: List<CardPair> }

// This is none while it's too dark to see. Otherwise the stranger's pairs would put a name to it.
pub fn Record.of(game: Game, seat: Seat) -> Record? {
  spec rounds = game.season.earlier + [game.season.round]
  claim (result is none) == (seat != you and game.season.hour == :night and game.phase == :dueling)
  claim if result is some(record) {
    record.lines.size == Int(game.season.hour) + (if game.phase == :dueling { 0 } else { 1 })
      and every i, line in record.lines {
        Int(line.hour) == i and line.is_true_of(rounds[i], seat, game.season.weather().ferns)
      }
  }

  claim if result is some(record) {
    record.pairs.size == 5 and every i, pair in record.pairs {
      is_shown = any line in record.lines { line.card is some(card) and (card - 1) / 2 == i }
      is_held = seat == you and (game.your_card() - 1) / 2 == i
      pair.low == 2 * i + 1 and pair.is_crossed_off == (is_shown or is_held)
    }
  }

  if seat != you and game.is_dark() { return none }
  played = paid_out(game)
  ferns = game.season.weather().ferns
  lines = List.filled_by(played.size, i => line_in(played[i], Hour.all[i], seat, ferns))
  held = if seat == you { some(game.your_card()) } else { none }
  Record { lines, pairs: pairs_after(lines, held) }
}

pub fn Record.of_rival(game: Game) -> Record? {
  claim result == Record.of(game, game.season.round.rival_seat())
  claim (result is none) == (game.season.hour == :night and game.phase == :dueling)

  Record.of(game, game.season.round.rival_seat())
}

fn paid_out(game: Game) -> List<Round> {
  earlier = game.season.earlier
  if game.phase == :dueling { earlier } else { earlier + [game.season.round] }
}

fn line_in(round: Round, hour: Hour, seat: Seat, ferns: u8) -> Line {
  claim result.hour == hour and result.is_true_of(round, seat, ferns)

  (bout, side) = round.place_of(seat)
  is_shown = bout.has(you) or bout.contest.moves.last() == :lock_horns
  Line {
    hour,
    opponent: bout.seat(side.other()),
    side,
    moves: bout.contest.moves,
    gain: bout.contest.gain(side, ferns),
    card: if is_shown { bout.contest.fighter(side).card } else { none },
    is_challenge: round.is_challenge and bout.has(you),
  }
}

fn pairs_after(lines: [Line], held: Card?) -> List<CardPair> {
  List.filled_by(Hour.all.size, i => {
    low = 2 * i + 1
    is_shown = lines.any(line => line.card == low or line.card == low + 1)
    CardPair { low, is_crossed_off: is_shown or held == low or held == low + 1 }
  })
}

spec fn Line.is_true_of(self, round: Round, seat: Seat, ferns: u8) -> Bool {
  any bout in round.bouts() {
    is_shown = seat == you or @opponent == you or @moves.last() == :lock_horns
    bout.seat(@side) == seat
      and bout.seat(@side.other()) == @opponent
      and @moves == bout.contest.moves
      and @gain == bout.contest.gain(@side, ferns)
      and @is_challenge == (round.is_challenge and (seat == you or @opponent == you))
      and @card == if is_shown { some(bout.contest.fighter(@side).card) } else { none }
  }
}
