import ./habits { Style }
import ./herd { all_seats }
import ./players { after_payout, play_until, seat_of, true_rival }

fn record_of(game: Game, name: Str) -> Record {
  Record.of(game, seat_of(game, name)) else panic("it's too dark to see {name}")
}

fn crossed_off(game: Game, name: Str) -> List<Int> {
  record_of(game, name).pairs.filter(pair => pair.is_crossed_off).map(pair => pair.low)
}

test "until dawn's payout no record has a line, and only the card that you hold is crossed off" {
  var game = Game(0)
  expect game.your_card() == 5 and true_rival(game).name == "Ginkgo"
  expect game.step(:play(:charge)) and game.advance() and game.contest().is_over()
  for animal in game.season.herd.animals {
    expect record_of(game, animal.name).lines == []
    expect crossed_off(game, animal.name) == if animal.name == "You" { [5] } else { [] }
  }
}

test "a line has the card if horns met or you were there, and otherwise doesn't" {
  game = after_payout(0, :dawn).0
  [ginkgo] = record_of(game, "Ginkgo").lines else panic("it has one line")
  expect (ginkgo.opponent, ginkgo.moves, ginkgo.gain, ginkgo.card)
    == (you, [:charge, :yield], -1, 2)
  expect crossed_off(game, "Ginkgo") == [1]
  [holly] = record_of(game, "Holly").lines else panic("it has one line")
  expect holly.opponent == seat_of(game, "Umber") and holly.side == :opener
  expect (holly.moves, holly.gain, holly.card) == ([:paw, :yield], 3, none)
  expect crossed_off(game, "Holly") == []
  [gorse] = record_of(game, "Gorse").lines else panic("it has one line")
  expect gorse.opponent == seat_of(game, "Lichen") and gorse.side == :opener
  expect (gorse.moves, gorse.gain, gorse.card) == ([:bellow, :lock_horns], 5, 10)
  expect crossed_off(game, "Gorse") == [9]
}

test "in the night's contest there's no record but yours, until the payout" {
  dark = play_until(0, Style.proud.founder, it => it.is_dark()).0
  expect all_seats().filter(seat => Record.of(dark, seat) is not none) == [you]
  expect Record.of_rival(dark) is none
  expect record_of(dark, "You").lines.size == 4 and crossed_off(dark, "You") == [1, 3, 5, 7, 9]
  paid = after_payout(0, :night).0
  expect Record.of_rival(paid) == record_of(paid, "Burdock")
  expect record_of(paid, "Burdock").lines.size == 5 and crossed_off(paid, "Burdock") == [5]
}
