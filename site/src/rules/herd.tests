// The youngest animal has the most energy, and the player has the least.
fn rising() -> List<Size> { List.filled_by(herd_size, seat => seat) }

fn Herd.calves_of(self, seat: Int) -> Int { @animals.count(animal => animal.parent == seat) }

test "the founders are an even mix, with different names" {
  var rng = random.new(1)
  herd = Herd.founders(edit rng)
  expect Style.all.map(style => herd.count(style)) == [9, 9, 8, 9]
  expect Set.of(herd.animals.map(animal => animal.name)).size == 36
  expect herd.kin_count() == 0
}

test "calves go to the fifteen with the most energy" {
  var rng = random.new(1)
  next = Herd.founders(edit rng).bred(rising(), Style.bully.founder, edit rng)
  expect [35, 34, 33, 32, 30, 29, 26, 25, 21, 20, 0].map(seat => next.calves_of(seat))
    == [5, 4, 4, 3, 3, 2, 2, 1, 1, 0, 0]
}

test "a tie goes to the elder" {
  var energy = List.filled(herd_size, Size(7))
  energy[20] = 8
  expect standings(energy)[..4] == [20, 0, 1, 2]
}

test "a winning player's calves have the habits that the player showed, and stay kin" {
  var rng = random.new(1)
  level = List.filled(herd_size, Size(0))
  calves = Herd.founders(edit rng).bred(level, Style.bully.founder, edit rng)
  expect calves.kin_count() == 5
  expect calves.animals[1..6].all(calf => calf.is_throwback or calf.habits.style() == :bully)
  expect calves.bred(level, Style.bully.founder, edit rng).kin_count() == 5 + 4 + 4 + 3 + 3 + 3
}

test "about one calf in ten is a throwback" {
  var rng = random.new(1), throwbacks = 0
  herd = Herd.founders(edit rng)
  for _ in 0..40 {
    next = herd.bred(rising(), Style.bully.founder, edit rng)
    throwbacks += next.animals.count(calf => calf.is_throwback)
  }

  expect 110 <= throwbacks <= 170
}

test "no calf has just its parent's name" (seed: u32) {
  var rng = random.new(seed)
  herd = Herd.founders(edit rng)
  for calf in herd.bred(rising(), Style.bully.founder, edit rng).rivals() {
    expect calf.parent.map(seat => herd.animals[seat].name) != calf.name
  }
}

test "more energy never means fewer calves" (seed: u32) {
  var rng = random.new(seed)
  energy = List.filled_by(herd_size, _ => Size(rng.below(30)))
  next = Herd.founders(edit rng).bred(energy, Style.proud.founder, edit rng)
  calves = all_seats().map(seat => next.calves_of(seat))
  expect calves.sum() == 35
  for a in 0..herd_size {
    for b in 0..herd_size { expect energy[a] <= energy[b] or calves[a] >= calves[b] }
  }
}

test "a throwback has all the habits of a founder, and can be any of them" (habits: Habits) {
  var rng = random.new(1)
  parent = Animal { name: "Tor", habits }
  calves = List.filled_by(600, _ => parent.calf(1, "Tuff", edit rng))
  throwbacks = calves.filter(calf => calf.is_throwback).map(calf => calf.habits)
  expect Set.of(throwbacks) == Set.of(Style.all.map(style => style.founder))
}
