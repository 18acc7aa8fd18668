// A save is only a seed and steps, so it's the same game only under the same rules.
import codec
import json
import random
import sha256 { Sha256 }
import ./contest { Move, Stage, Standoff }
import ./game { Game, Step }
import ./habits { Habits }
import ./herd { Herd, all_seats }
import ./journal { Journal, current_edition, oldest_resumable_edition }

// One for each edition, from the first. If the test below fails, the rules have changed. Add the
// new fingerprint at the end and raise `current_edition`. Never edit one, since people have its
// saves.
const fingerprints = [
  "e3d9b5753493c2e2", "e81639531796dbb9", "8227ef5c026a0f1f", "ca90764bb63f9b07",
]

test "the same steps lead to the same games, until the edition changes" {
  set_time_limit(120s)
  expect fingerprint(steps_of(current_edition)) == fingerprints[fingerprints.size - 1]
  expect current_edition == fingerprints.size
}

// If this fails, that edition's saves can't go on, so change `Journal.is_outdated`.
test "an earlier edition's saves only go on while its steps lead to the same games" {
  set_time_limit(120s)
  expect goes_on_whatever_its_steps(oldest_resumable_edition)
  for edition in 1..current_edition {
    if goes_on_whatever_its_steps(edition) {
      expect fingerprint(steps_of(edition)) == fingerprints[edition - 1]
    }
  }
}

// A fingerprint covers every step of its edition, so it can't judge one whose saves go on only in
// part. The third's go on only if they have no challenge, and then they're the second's games.
fn goes_on_whatever_its_steps(edition: Int) -> Bool {
  text = json.fill(`{"edition": ?, "seed": 0, "steps": ?}`, edition, steps_of(edition))
  not json.decode<Journal>(text).is_outdated()
}

// Going on is listed often enough that challenges come at each hour, and some seasons have none.
fn steps_of(edition: Int) -> List<Step> {
  steps = Move.all.map(move => Step.play(move)) + [Step.go_on]
  if edition < 3 { return steps }
  steps + List.filled(15, Step.go_on) + all_seats().map(seat => Step.challenge(seat))
}

fn fingerprint(steps: [Step]) -> Text {
  var record = Sha256()
  for seed in 0..150 { note_game(edit record, seed, steps) }
  note_every_habit(edit record)
  codec.hex(record.digest()[..8])
}

// The steps are tried blindly, so that the rules have no say in which they are.
fn note_game(edit record: Sha256, seed: Int, steps: [Step]) {
  var game = Game(seed), whims = random.stream(seed, 1)
  while game.phase != :finished {
    step = steps[whims.below(steps.size)]
    if not game.step(step) { continue }
    game.catch_up()
    record.add("{json.encode(step)} {game.season.number} {game.season.hour.name} {game.score()};")
    if game.phase == :settled { note_round(edit record, game) }
  }

  for herd in game.generations { note_herd(edit record, herd) }
}

fn note_round(edit record: Sha256, game: Game) {
  for bout in [game.season.round.yours] + game.season.round.others {
    record.add("{bout.opener} {bout.answerer} {json.encode(bout.contest.moves)};")
    for fighter in [bout.contest.opener, bout.contest.answerer] {
      record.add("{fighter.card} {fighter.stake};")
    }
  }

  for energy in game.energy() { record.add("{energy};") }
}

fn note_herd(edit record: Sha256, herd: Herd) {
  for animal in herd.animals {
    Habits { bluff, pride, caution, temper } = animal.habits
    record.add("{animal.name} {bluff} {pride} {caution} {temper} {animal.parent else -1} ")
    record.add("{animal.is_throwback} {animal.is_kin};")
  }
}

// Some habits are too rare to turn up in those games, so this has the style and the moves of all.
fn note_every_habit(edit record: Sha256) {
  for bluff in 0..=6 {
    for pride in 5..=10 {
      for caution in 0..=7 {
        for temper in 1..=3 {
          note_habits(edit record, Habits { bluff, pride, caution, temper })
        }
      }
    }
  }
}

fn note_habits(edit record: Sha256, habits: Habits) {
  record.add(habits.style().name)
  for stage in Stage.all {
    for limit in 3..=12 {
      for card in 1..=10 {
        record.add(habits.choose(card, Standoff { stage, limit }).name)
      }
    }
  }
}
