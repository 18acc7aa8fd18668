import ./habits { Habits }
import ./players { play_until }

test "a saved game comes back as it was" (seed: u16, habits: Habits) {
  (played, steps) =
    play_until(seed, habits, it => it.season.number == 2 and it.season.hour == :dusk)
  loaded = json.decode<Journal>(json.encode(Journal(seed, steps: steps))).replay()
  expect loaded.youngest().animals == played.youngest().animals
  expect loaded.energy() == played.energy() and loaded.phase == played.phase
  expect loaded.season.round.rival_fighter() == played.season.round.rival_fighter()
}

test "steps that the rules refuse are passed over" {
  loaded = Journal(1, steps: [:go_on, :play(:lock_horns), :play(:yield)]).replay()
  expect loaded.contest().moves == [:yield] and loaded.phase == :settled
}

test "a save says which edition it's of, and one that doesn't say is of the first" {
  expect json.encode(Journal(5, steps: [:play(:paw), :go_on]))
    == `{"edition":` + "{current_edition}" + `,"seed":5,"steps":[{"play":"paw"},"go_on"]}`
  expect json.decode<Journal>(`{"seed":5,"steps":[]}`).edition == 1
}

test "a challenge is saved as its seat" {
  expect json.encode(Step.challenge(12)) == `{"challenge":12}`
}

test "a second or third edition's save goes on, until it has a challenge" (
  seed: u32,
  steps: List<Step>,
  at: u8,
) {
  edition = each(2, 3)
  var kept = steps.filter(step => step is :play(_) | :go_on)
  expect Journal { edition, seed, steps: kept }.resumed() == Journal(seed, steps: kept)
  kept.insert(Int(at) % (kept.size + 1), :challenge(33))
  expect Journal { edition, seed, steps: kept }.resumed() == Journal { edition: 1, seed }.resumed()
  expect Journal(seed, steps: kept).resumed() == Journal(seed, steps: kept)
}

test "the first edition's save gives way to the herd that the second gave it" {
  expect Journal { edition: 1, seed: 5 }.resumed() == Journal(817_594_885)
}

test "the first edition's save gives way to another seed, and none of its steps" (seed: u32) {
  fresh = Journal { edition: 1, seed, steps: [:play(:yield)] }.resumed()
  expect fresh == Journal(fresh.seed) and fresh.seed != seed
}

test "a saved text is a game, a later edition's, or damaged" {
  expect read(json.encode(Journal(5, steps: [:go_on]))) == :game(Journal(5, steps: [:go_on]))
  expect read(`{"seed":5}`) == :game(Journal { edition: 1, seed: 5 })
  expect read(json.encode(Journal { edition: current_edition + 1, seed: 5 })) == :later_edition
  expect read(`{"edition":1000,"seed":"fern"}`) == :later_edition
  expect read(`{"edition":2,"seed":"fern"}`) is none and read("not a game") is none
}
