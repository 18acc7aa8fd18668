import ./rules/players { play_until }

test "places have their English names" {
  expect [0, 1, 2, 3, 10, 11, 12, 20, 31].map(place_name).join(" ")
    == "1st 2nd 3rd 4th 11th 12th 13th 21st 32nd"
}

test "a rival's parent is named from the season before" {
  habits = Style.bully.founder
  (founding, _) = play_until(5, habits, game => game.phase == :hatching)
  (game, _) = play_until(5, habits, game => game.season.number == 2 and not game.rival().is_kin)
  parent = founding.season.herd.animals[game.rival().parent else panic("it has a parent")]
  expect rival_pedigree(founding) == "One of the founders"
  expect rival_pedigree(game).starts_with("Calf of {parent.name}")
  (reunion, _) = play_until(5, habits, it => it.rival().parent == you)
  expect rival_pedigree(reunion).starts_with("Your own calf")
}

expect chronicle(Game(1).generations) == "Generation 1: 9 bully, 9 coward, 8 proud, 9 stubborn."
