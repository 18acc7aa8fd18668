// What the page says about the herd and its styles.
import ./rules/game { Game }
import ./rules/habits { Style }
import ./rules/herd { Herd, Seat, you }

pub table portrait(style: Style) -> Str {
  :bully    => "Threatens with almost any card. Lock horns and call the bluff."
  :coward   => "Runs from a fight, so bluff it cheaply. When it threatens, believe it."
  :proud    => "Charges with any fair card. Wait for a great one, and let it come."
  :stubborn => "Hardly ever yields. Don't bluff it, and make it pay when you're strong."
}

// Where an animal comes from. Generations count from 0.
pub fn pedigree(generations: [Herd], generation: Int, seat: Seat) -> Text {
  animal = generations[generation].animals[seat]
  parent_seat = animal.parent else return "One of the founders"
  parent = generations[generation - 1].animals[parent_seat]
  descent = if parent_seat == you {
    "Your own calf"
  } else if animal.is_kin {
    "Your descendant, by {parent.name}"
  } else {
    "Calf of {parent.name}"
  }

  if animal.is_throwback { "{descent}, and a throwback" } else { descent }
}

pub fn rival_pedigree(game: Game) -> Text {
  pedigree(game.generations, game.season.number - 1, game.season.round.rival_seat())
}

pub fn introduction(generations: [Herd], generation: Int, seat: Seat) -> Text {
  if seat == you { return "You. The white lines lead to your descendants." }
  animal = generations[generation].animals[seat]
  "{animal.name}, {animal.habits.style().name}. {pedigree(generations, generation, seat)}."
}

// The family chart in words, for someone who can't see it.
pub fn chronicle(generations: [Herd]) -> Text {
  var sentences = List<Text>()
  for i, herd in generations {
    counts = Style.all.map(style => "{herd.count(style)} {style.name}")
    sentences.push("Generation {i + 1}: {counts.join(", ")}.")
  }

  sentences.join(" ")
}

// Places count from 0, so place 0 is "1st".
pub fn place_name(place: Int) -> Text {
  number = place + 1
  suffix = match number % 10 {
    _ if 11 <= number <= 13 => "th"
    1 => "st"
    2 => "nd"
    3 => "rd"
    else => "th"
  }

  "{number}{suffix}"
}

pub fn calves(count: Int) -> Text {
  if count == 0 { "no calves" } else { count.with_noun("calf", "calves") }
}
