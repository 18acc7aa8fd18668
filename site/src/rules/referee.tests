// A referee who follows whole games by README.md alone, with its own figures and its own books. The
// player moves and challenges at random, and nothing here depends on what a seed deals.
import json
import random { Rng }
import ./contest { Move, Stage, Standoff }
import ./game { Game, Step }
import ./habits { Choice, Style, shown_by }
import ./herd { Herd, Seat, all_seats }
import ./journal { Journal }
import ./record { Line, Record }
import ./round { Bout }
import ./season { Hour }

// What the referee has noted in one season. The first three have an entry for each seat.
data Books {
  energy: List<Int> = List.filled(36, 12),
  cards: List<List<Int>> = List.filled(36, List<Int>()),
  lines: List<List<Line>> = List.filled(36, List<Line>()),
  your_choices: List<Choice> = [],
  challenge_hour: Int? = none,
}

fn Books.follow(edit self, bout: Bout, herd: Herd, ferns: Int) {
  seats = [bout.opener, bout.answerer]
  cards = [bout.contest.opener.card, bout.contest.answerer.card]
  limit = min(@energy[seats[0]], @energy[seats[1]])
  moves = bout.contest.moves
  var stakes = [1, 1], stage = Stage.stare
  for turn, move in moves {
    mover = turn % 2
    standoff = Standoff { stage, limit }
    if seats[mover] == 0 {
      @your_choices.push(Choice { card: cards[mover], standoff, move })
    } else {
      expect move == herd.animals[seats[mover]].habits.choose(cards[mover], standoff)
    }

    stage = Stage.from_name(move.name) else stage
    if move != :yield { stakes[mover] = min([1, 3, 6, 12][Int(stage)], limit) }
  }

  // If the player loses a challenge, they pay 5 more, or what they have left.
  is_challenge = seats.has(0) and @challenge_hour == @lines[0].size
  your_stake = stakes[if seats[0] == 0 { 0 } else { 1 }]
  forfeit = if is_challenge { min(5, @energy[0] - your_stake) } else { 0 }
  for me in 0..2 {
    rival = 1 - me
    has_yielded = moves.last() == :yield
    wins = if has_yielded { moves.size % 2 == me } else { cards[me] > cards[rival] }
    @cards[seats[me]].push(cards[me])
    gain = if not has_yielded and cards[me] == cards[rival] {
      ferns / 2
    } else if wins {
      stakes[rival] + ferns + (if seats[rival] == 0 { forfeit } else { 0 })
    } else {
      -stakes[me] - (if seats[me] == 0 { forfeit } else { 0 })
    }

    @energy[seats[me]] += gain
    hour = @lines[seats[me]].size
    line = Line {
      hour: Hour.all[hour],
      opponent: seats[rival],
      side: if me == 0 { :opener } else { :answerer },
      moves,
      gain,
      card: if has_yielded and not seats.has(0) { none } else { cards[me] },
      is_challenge,
    }

    @lines[seats[me]].push(line)
  }
}

fn Books.check_records(self, game: Game, is_dark: Bool = false) {
  for seat, lines in @lines {
    record = Record.of(game, seat)
    expect (record is none) == (is_dark and seat != 0)
    seen = record else continue
    var cards = lines.filter_map(line => line.card)
    if seat == 0 { cards.push(game.your_card()) }
    expect seen.lines == lines
    expect seen.pairs.map(pair => (pair.low, pair.is_crossed_off))
      == [1, 3, 5, 7, 9].map(low => (low, cards.has(low) or cards.has(low + 1)))
  }
}

// Who may be challenged once the contest at this hour is paid out.
fn Books.leaders(self, hour: Int) -> List<Seat> {
  if hour > 2 or @challenge_hour is not none { return [] }
  ahead = all_seats().filter(seat => @energy[seat] > @energy[0])
  ahead.sorted_by(seat => (-@energy[seat], seat))
}

fn seating(game: Game) -> List<Seat> {
  round = game.season.round
  ([round.yours] + round.others).flat_map(bout => [bout.opener, bout.answerer])
}

// Beside the game that went on without it, a challenge has two animals in each other's places.
fn check_challenge(before: Game, after: Game, chosen: Seat) {
  var plain = before
  expect plain.step(:go_on)
  drawn = max(plain.season.round.yours.opener, plain.season.round.yours.answerer)
  expect seating(after) == seating(plain)
    .map(seat => if seat == drawn { chosen } else if seat == chosen { drawn } else { seat })
  expect after.energy() == plain.energy() and after.your_card() == plain.your_card()
}

fn Books.check_calves(self, elders: Herd, calves: Herd) {
  your_habits = shown_by(@your_choices, elders.animals[0].habits)
  expect calves.animals.size == 36 and calves.animals[0].habits == your_habits
  for seat, energy in @energy {
    place = @energy.count(other => other > energy) + @energy[..seat].count(other => other == energy)
    litter = calves.animals.filter(calf => calf.parent == seat)
    expect litter.size == ([5, 4, 4, 3, 3, 3, 2, 2, 2, 2, 1, 1, 1, 1, 1].get(place) else 0)
    habits = if seat == 0 { your_habits } else { elders.animals[seat].habits }
    for calf in litter {
      if calf.is_throwback {
        expect Style.all.any(style => style.founder == calf.habits)
      } else {
        expect calf.habits.distance(habits) <= 1
      }
    }
  }
}

// A game, and what the page would have saved of it.
data Sitting { game: Game, journal: Journal, whims: Rng }

fn Sitting.new(seed: Int) -> Sitting {
  Sitting { game: Game(seed), journal: Journal(seed), whims: random.stream(seed, 1) }
}

fn Sitting.step(edit self, step: Step) {
  expect @game.step(step)
  @journal = @journal.with_step(step)
}

// Does the next thing, which is chosen at random if it's up to the player.
fn Sitting.step_at_random(edit self) {
  if @game.advance() { return }
  if @whims.below(4) == 0 and @whims.choice(@game.challengeable()) is some(seat) {
    return @step(:challenge(seat))
  }

  allowed = Move.all.filter(move => @game.contest().allows(move))
  step: Step = if @whims.choice(allowed) is some(move) { :play(move) } else { :go_on }
  @step(step)
}

test "a whole game agrees with the referee's books" (seed: u32) {
  var sitting = Sitting(seed)
  var herd = sitting.game.youngest()
  for season in 0..12 {
    var books = Books {}
    expect sitting.game.season.herd == herd
    for hour in 0..5 {
      if hour > 0 {
        for edit energy in books.energy { energy += 3 }
      }

      expect sitting.game.energy().map(it => Int(it)) == books.energy
      while sitting.game.phase == :dueling {
        books.check_records(sitting.game, is_dark: hour == 4)
        expect sitting.game.challengeable() == []
        sitting.step_at_random()
      }

      round = sitting.game.season.round
      for bout in round.others + [round.yours] {
        books.follow(bout, herd, [2, 6, 2, 0][season % 4])
      }

      expect sitting.game.energy().map(it => Int(it)) == books.energy
      expect sitting.game.rival_energy()
        == books.energy[max(round.yours.opener, round.yours.answerer)]
      books.check_records(sitting.game)
      leaders = books.leaders(hour)
      expect sitting.game.challengeable() == leaders
      for seat in all_seats() {
        if not leaders.has(seat) { expect not sitting.game.step(:challenge(seat)) }
      }

      if sitting.whims.below(3) == 0 and sitting.whims.choice(leaders) is some(chosen) {
        before = sitting.game
        sitting.step(:challenge(chosen))
        check_challenge(before, sitting.game, chosen)
        books.challenge_hour = hour + 1
      } else {
        sitting.step(:go_on)
      }
    }

    books.check_records(sitting.game)
    for hand in books.cards {
      expect hand.map(card => (card + 1) / 2).sorted() == [1, 2, 3, 4, 5]
    }

    books.check_calves(herd, sitting.game.youngest())
    herd = sitting.game.youngest()
    sitting.step(:go_on)
  }

  expect sitting.game.phase == :finished
}

test "a reload at any point brings back the whole game" (seed: u32, length: u8) {
  var sitting = Sitting(seed)
  for _ in 0..length {
    if sitting.game.phase != :finished { sitting.step_at_random() }
  }

  sitting.game.catch_up()
  (played, loaded) = (sitting.game, json.decode<Journal>(json.encode(sitting.journal)).replay())
  expect loaded.season == played.season and loaded.phase == played.phase
  expect loaded.generations == played.generations and loaded.score() == played.score()
}
