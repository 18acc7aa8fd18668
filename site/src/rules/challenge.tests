// Who meets whom after a challenge.
import ./game { Game }
import ./habits { Style }
import ./herd { you }
import ./players { after_challenge, after_payout, play_to, seat_of, whole_game }

// Who opens against whom in this animal's contest.
fn meeting(game: Game, name: Str) -> List<Text> {
  bout = game.season.round.place_of(seat_of(game, name)).0
  [bout.opener, bout.answerer].map(seat => game.season.herd.animals[seat].name)
}

test "the challenged animal changes places with the rival that you drew" {
  plain = after_payout(0, :afternoon).0
  expect meeting(plain, "You") == ["You", "Mica"] and meeting(plain, "Sedge") == ["Sedge", "Gorse"]
  game = play_to(after_challenge(0, :morning, "Gorse").0, :settled)
  expect meeting(game, "You") == ["You", "Gorse"] and meeting(game, "Sedge") == ["Sedge", "Mica"]
  expect ["You", "Gorse", "Sedge", "Mica"].map(name => game.energy()[seat_of(game, name)])
    == [34, 22, 32, 19]
  ended = play_to(game, :hatching)
  expect ended.your_place() == 3 and ended.energy()[you] == 42 and ended.score() == 3
}

test "beating the rival that you'd have drawn spends the challenge, and changes nothing else" {
  expect meeting(after_payout(3, :morning).0, "You") == ["Flint", "You"]
  game = play_to(after_challenge(3, :dawn, "Flint").0, :settled)
  expect not game.season.has_challenge() and game.challengeable() == []
  expect play_to(game, :finished).generations == whole_game(3, Style.proud.founder).generations
}
