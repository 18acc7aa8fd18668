// What the page says about the herd and its styles.
import ./rules/game { Game }
import ./rules/habits { Style }
import ./rules/herd { you }

pub table portrait(style: Style) -> Str {
  :bully    => "Threatens with almost any card. Lock horns and call the bluff."
  :coward   => "Runs from a fight, so bluff it cheaply. When it threatens, believe it."
  :proud    => "Charges with any fair card. Wait for a great one, and let it come."
  :stubborn => "Hardly ever yields. Don't bluff it, and make it pay when you're strong."
}

// Where the player's rival comes from.
pub fn pedigree(game: Game) -> Text {
  rival = game.rival()
  seat = rival.parent else return "One of the founders"
  parent = game.generations[game.season.number - 2].animals[seat]
  descent = if seat == you {
    "Your own calf"
  } else if rival.is_kin {
    "Your descendant, by {parent.name}"
  } else {
    "Calf of {parent.name}"
  }

  if rival.is_throwback { "{descent}, and a throwback" } else { descent }
}

// Places count from 0, so place 0 is "1st".
pub fn place_name(place: Int) -> Text {
  number = place + 1
  suffix = match number % 10 {
    _ if 11 <= number <= 13 => "th"
    1 => "st"
    2 => "nd"
    3 => "rd"
    else => "th"
  }

  "{number}{suffix}"
}

pub fn calves(count: Int) -> Text {
  if count == 0 { "no calves" } else { count.with_noun("calf", "calves") }
}
