import ./rules/herd { all_seats }
import ./rules/players { find_game, play_until, true_rival, whole_game }

test "places have their English names" {
  expect [0, 1, 2, 3, 10, 11, 12, 20, 31].map(place_name).join(" ")
    == "1st 2nd 3rd 4th 11th 12th 13th 21st 32nd"
}

test "a rival's parent is named from the season before" {
  habits = Style.bully.founder
  (founding, _) = play_until(5, habits, game => game.phase == :hatching)
  (game, _) = play_until(5, habits, game => game.season.number == 2 and not true_rival(game).is_kin)
  parent = founding.season.herd.animals[true_rival(game).parent else panic("it has a parent")]
  expect rival_pedigree(founding, true_rival(founding)) == "One of the founders"
  expect rival_pedigree(game, true_rival(game)).starts_with("Calf of {parent.name}")
  (reunion, _) = play_until(5, habits, it => true_rival(it).parent == you)
  expect rival_pedigree(reunion, true_rival(reunion)).starts_with("Your own calf")
}

expect chronicle(Game(1).generations) == "Generation 1: 9 bully, 9 coward, 8 proud, 9 stubborn."

test "the headline is about the style that gained the most" {
  (game, _) = play_until(5, Style.bully.founder, it => it.season.number == 4)
  [founders, second, third, _] = game.generations else panic("there are four")
  expect Style.all.map(style => second.count(style)) == [7, 8, 5, 15]
  expect trend(founders, second)
    == ("The stubborn are on the rise", "They go from 9 to 15 of your 35 rivals.")

  // It takes 18 of the 35 to rule.
  expect third.count(:stubborn) == 17 and trend(founders, third).0 == "The stubborn are on the rise"
  expect trend(second, third).0 == "The bullies are on the rise"
  later = find_game(it => it.youngest().count(:stubborn) == 18).replay()
  expect trend(founders, later.youngest()).0 == "The stubborn rule the valley"
  expect trend(second, second).0 == "The herd holds steady"
}

test "a pedigree tells of kinship and of throwbacks" {
  founding = Game(1).generations
  parent = founding[0].animals[7].name
  calf = Animal { name: "Tor", habits: Style.proud.founder, parent: 7 }
  expect pedigree(founding, 1, calf) == "Calf of {parent}"
  expect pedigree(founding, 1, Animal { ..calf, is_kin: true }) == "Your descendant, by {parent}"
  expect pedigree(founding, 1, Animal { ..calf, is_throwback: true })
    == "Calf of {parent}, and a throwback"
}

test "no introduction has more letters than the chart's sample, but for one II" (seed: u32) {
  generations = play_until(seed, Style.bully.founder, it => it.season.number == 4).0.generations
  for i, herd in generations {
    for seat in 0..herd.animals.size {
      caption = introduction(generations, i, Seat(seat))
      suffix = if caption.contains(" II") { " II" } else { "" }
      expect caption.size <= sample_introduction.size + suffix.size
    }
  }
}

test "Magnolia II's introduction is longer than the chart's sample" {
  generations = whole_game(305, Style.proud.founder).generations
  captions = all_seats().map(seat => introduction(generations, 9, seat))
  expect captions.filter(caption => caption.size > sample_introduction.size)
    == ["Magnolia II, stubborn. Your descendant, by Magnolia, and a throwback."]
}
