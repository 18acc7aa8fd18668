import ./contest { Stage }

// The first letter of the move for each card from 1 to 10.
fn playbook(style: Style, stage: Stage, limit: Int = 20) -> Text {
  var letters = ""
  for card in 1..=top_card {
    letters.add(style.founder.choose(card, Standoff { stage, limit }).name.first_bytes(1))
  }

  letters
}

fn choice(card: Card, stage: Stage, move: Move) -> Choice {
  Choice { card, standoff: Standoff { stage, limit: 20 }, move }
}

test "each founder has the style that it founds" {
  for style in Style.all { expect style.founder.style() == style }
}

test "each style opens in its own way" {
  expect playbook(:bully, :stare) == "ppppbppppp"
  expect playbook(:coward, :stare) == "yyyybbpppp"
  expect playbook(:proud, :stare) == "ybbbcccccc"
  expect playbook(:stubborn, :stare) == "bbbbbbbbbb"
}

test "a greater threat takes a better card to face" {
  expect playbook(:coward, :bellow) == "yyyyyllccc"
  expect playbook(:coward, :charge) == "yyyyyyylll"
  expect playbook(:bully, :bellow) == "ccccllcccc"
  expect playbook(:bully, :charge) == "yyyyyyllll"
  expect playbook(:stubborn, :charge) == "yyylllllll"
}

test "a tired animal makes the greatest threat that it can pay for" {
  expect playbook(:proud, :stare, limit: 5) == "ybbbpppppp"
}

test "calves mostly match their parent, and sometimes slip either way" {
  var rng = random.new(1)
  parent = Style.bully.founder
  calves = List.filled_by(600, _ => parent.passed_on(edit rng))
  expect 360 <= calves.count(calf => calf == parent) <= 440
  expect calves.any(calf => calf.bluff == 3) and calves.any(calf => calf.bluff == 5)

  // That's the parent's habits, and a slip up or down in each of the four.
  expect Set.of(calves).size == 9
}

test "the player's style is read from their moves" {
  before = Style.proud.founder
  expect shown_by([], before) == before
  expect shown_by([choice(3, :stare, :charge)], before).style() == :bully
  expect shown_by([choice(6, :bellow, :yield)], before).style() == :coward
  expect shown_by([choice(9, :bellow, :lock_horns)], before).style() == :stubborn
}

test "steady play is copied exactly" (habits: Habits, hands: List<(Card, Stage)>) {
  choices = hands.map(((card, stage)) => {
    choice(card, stage, habits.choose(card, Standoff { stage, limit: 20 }))
  })

  expect shown_by(choices, Style.coward.founder).misses(choices) == 0
}

// The claims about inheritance measure by this, so they can't check it.
test "each habit's notches count toward a distance" {
  one = Habits { bluff: 6, pride: 5, caution: 7, temper: 1 }
  other = Habits { bluff: 2, pride: 7, caution: 0, temper: 2 }
  expect one.distance(other) == 4 + 2 + 7 + 1 and other.distance(one) == 4 + 2 + 7 + 1
}

test "a style changes at just these notches" {
  edge = Habits { bluff: 1, pride: 8, caution: 3, temper: 2 }
  expect edge.style() == :stubborn
  expect Habits { ..edge, pride: 7 }.style() == :proud
  expect Habits { ..edge, pride: 7, caution: 4 }.style() == :coward
  expect Habits { ..edge, pride: 7, caution: 4, bluff: 2 }.style() == :bully
}

fn habits_of(bluff: Bluff, pride: Pride, caution: Caution, temper: Temper) -> Habits {
  Habits { bluff, pride, caution, temper }
}

fn openings(cards: [Card], move: Move) -> List<Choice> {
  cards.map(card => Choice { card, standoff: Standoff { stage: :stare, limit: 12 }, move })
}

test "last season's habits are kept if they fit, and then a founder's, and then the nearest" {
  before = habits_of(0, 5, 2, 3)
  expect shown_by(openings([2, 6, 9], :bellow), before) == habits_of(0, 9, 1, 1)
  expect shown_by(openings([2, 6, 9], :bellow), habits_of(0, 8, 2, 1)) == habits_of(0, 8, 2, 1)
  expect shown_by(openings([7, 9], :paw), before) == habits_of(0, 7, 5, 2)
  expect shown_by(openings([3, 6], :bellow) + openings([9], :charge), before)
    == habits_of(0, 7, 2, 3)
}

// The bully and the coward both paw with these cards, and are each four notches away.
test "a tie between founders goes to the first of the styles" {
  before = habits_of(2, 6, 5, 3)
  expect before.distance(Style.bully.founder) == before.distance(Style.coward.founder)
  expect shown_by(openings([7, 9], :paw), before) == Style.bully.founder
}
