// What the page says about the herd and its styles.
import ./rules/game { Game }
import ./rules/habits { Style }
import ./rules/herd { Animal, Herd, Seat, litter_at, litters, you }

pub table portrait(style: Style) -> Str {
  :bully    => "Threatens with almost any card. Lock horns and call the bluff."
  :coward   => "Runs from a fight, so bluff it cheaply. When it threatens, believe it."
  :proud    => "Charges with any fair card. Wait for a great one, and let it come."
  :stubborn => "Hardly ever yields. Don't bluff it, and make it pay when you're strong."
}

// Where an animal comes from. Generations count from 0.
pub fn pedigree(generations: [Herd], generation: Int, animal: Animal) -> Text {
  parent_seat = animal.parent else return "One of the founders"
  parent = generations[generation - 1].animals[parent_seat]
  descent = if parent_seat == you {
    "Your own calf"
  } else if animal.is_kin {
    "Your descendant, by {parent.name}"
  } else {
    "Calf of {parent.name}"
  }

  if animal.is_throwback { "{descent}, and a throwback" } else { descent }
}

pub fn rival_pedigree(game: Game, rival: Animal) -> Text {
  pedigree(game.generations, game.season.number - 1, rival)
}

pub fn introduction(generations: [Herd], generation: Int, seat: Seat) -> Text {
  if seat == you { return "You. The white lines lead to your descendants." }
  animal = generations[generation].animals[seat]
  "{animal.name}, {animal.habits.style().name}. {pedigree(generations, generation, animal)}."
}

// The family chart keeps room for this caption. A rare one is longer, since a name can end in "II".
pub const sample_introduction = "Magnolia, stubborn. Your descendant, by Magnolia, and a throwback."

// The family chart in words, for someone who can't see it.
pub fn chronicle(generations: [Herd]) -> Text {
  var sentences = List<Text>()
  for i, herd in generations {
    counts = Style.all.map(style => "{herd.count(style)} {style.name}")
    sentences.push("Generation {i + 1}: {counts.join(", ")}.")
  }

  sentences.join(" ")
}

// Places count from 0, so place 0 is "1st".
pub fn place_name(place: Int) -> Text {
  number = place + 1
  suffix = match number % 10 {
    _ if 11 <= number <= 13 => "th"
    1 => "st"
    2 => "nd"
    3 => "rd"
    else => "th"
  }

  "{number}{suffix}"
}

pub fn calves(count: Int) -> Text {
  if count == 0 { "no calves" } else { count.with_noun("calf", "calves") }
}

table plural(style: Style) -> Str {
  :bully    => "bullies"
  :coward   => "cowards"
  :proud    => "proud"
  :stubborn => "stubborn"
}

// A headline about the style that gained the most, and a sentence to go under it.
pub fn trend(parents: Herd, young: Herd) -> (Text, Text) {
  style = Style.all.max_by(it => young.count(it) - parents.count(it)) else panic("there are styles")
  (before, after) = (parents.count(style), young.count(style))
  if before == after {
    return ("The herd holds steady", "No style gained any ground.")
  }

  news = if 2 * after > young.rivals().size { "rule the valley" } else { "are on the rise" }
  (
    "The {plural(style)} {news}",
    "They go from {before} to {after} of your {young.rivals().size} rivals.",
  )
}

pub fn season_result(game: Game) -> Text {
  place = game.your_place()
  "You came {place_name(place)}, and have {calves(litter_at(place))}."
}

pub fn your_legacy(game: Game) -> Text {
  seen = "Your moves mark you as one of the {plural(game.youngest().animals[you].habits.style())}"
  if litter_at(game.your_place()) == 0 {
    "{seen}, but only the top {litters.size} pass their habits on."
  } else {
    "{seen}, and those are the habits that you pass on."
  }
}

// An ordinary animal would have about 12 calves in twelve seasons.
pub table title(score: Int) -> Str {
  0..=5   => "A Footnote in the Fossil Record"
  6..=11  => "One of the Herd"
  12..=17 => "A Respected Elder"
  18..=23 => "The Terror of the Ferns"
  else    => "The Ancestor of Legends"
}
