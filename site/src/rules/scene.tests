import ./habits { Style }
import ./players { play_until, true_rival }

test "Tor makes the same scene with a 1 as with a 10, until the contest is over" {
  var strong = Game(595), weak = game.new_game_with_rival_card(595, 1)
  expect strong.your_card() == 9 and true_rival(strong).name == "Tor"
  expect [strong, weak].map(it => it.season.round.rival_fighter().card) == [10, 1]
  expect Scene.of(strong) == Scene.of(weak)
  expect strong.step(:play(:bellow)) and weak.step(:play(:bellow))
  expect Scene.of(strong) == Scene.of(weak)
  expect strong.advance() and weak.advance() and weak.contest().moves == [:bellow, :charge]
  expect Scene.of(strong) == Scene.of(weak)
  expect strong.step(:play(:lock_horns)) and weak.step(:play(:lock_horns))
  expect Scene.of(strong) != Scene.of(weak)
}

fn first_night(seed: Int) -> Game { play_until(seed, Style.proud.founder, it => it.is_dark()).0 }

test "the first night makes the same scene, whoever the stranger is" (one: u16, other: u16) {
  expect Scene.of(first_night(one)) == Scene.of(first_night(other))
}
