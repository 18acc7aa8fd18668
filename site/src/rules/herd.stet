// The herd, and how one generation gives way to the next.
import random { Rng }
import ./habits { Habits, Style }
import ./names

pub const herd_size = 36

// An animal's position in the herd, which runs from the eldest to the youngest.
pub type Seat = Int where 0 <= it < herd_size

// The player is the one animal that lives through every season.
pub const you = 0

// One calf in this many takes after a founder and not its parent, so no style is lost for good.
const throwback_odds = 10

// How many calves each place in the standings earns. They fill every seat but the player's.
pub const litters = [5, 4, 4, 3, 3, 3, 2, 2, 2, 2, 1, 1, 1, 1, 1]

// Places count from 0.
pub fn litter_at(place: Int) -> Int { litters.get(place) else 0 }

claim every place in 1..herd_size { litter_at(place - 1) >= litter_at(place) }

pub data Animal {
  name: Text,
  habits: Habits,
  // The parent's seat in the generation before. The founders and the player have none.
  parent: Seat? = none,
  is_throwback: Bool = false,
  // True of the player and of all their descendants.
  is_kin: Bool = false,
}

pub type Herd { pub readonly animals: List<Animal> }
  claim @animals.size == herd_size

pub fn Herd.founders(edit rng: Rng) -> Herd {
  given_names = names.draw(herd_size, edit rng)
  var animals = List.filled_by(herd_size, seat => {
    Animal { name: given_names[seat], habits: Style.all[(seat + 2) % Style.all.size].founder }
  })

  animals[you].name = "You"
  animals[you].is_kin = true
  Herd { animals }
}

pub fn Herd.rivals(self) -> [Animal] { @animals[you + 1..] }

pub fn Herd.count(self, style: Style) -> Int {
  @rivals().count(animal => animal.habits.style() == style)
}

pub fn Herd.kin_count(self) -> Int { @rivals().count(animal => animal.is_kin) }

// The seats, from the most energy to the least. A tie goes to the elder.
pub fn standings(energy: [Size]) -> List<Seat> {
  require energy.size == herd_size
  claim result.size == herd_size
  claim every seat in 0..herd_size { result.count(other => other == seat) == 1 }
  claim every place in 1..herd_size { energy[result[place - 1]] >= energy[result[place]] }

  var seats = all_seats()
  seats.sort_by(seat => -energy[seat])
  seats
}

pub fn all_seats() -> List<Seat> {
  var seats = List<Seat>()
  for seat in 0..herd_size { seats.push(seat) }
  seats
}

// The next generation, given each animal's energy at the season's end, and the habits that the
// player showed.
pub fn Herd.bred(self, energy: [Size], your_habits: Habits, edit rng: Rng) -> Herd {
  require energy.size == herd_size
  claim every seat in 1..herd_size {
    result.animals[seat].parent == parents(standings(energy))[seat - 1]
  }

  claim every calf in result.animals {
    if calf.parent is some(parent) {
      inherited = if parent == you { your_habits } else { @animals[parent].habits }
      calf.is_throwback or calf.habits.distance(inherited) <= 1
    }
  }

  given_names = names.draw(herd_size, edit rng)
  player = Animal { name: "You", habits: your_habits, is_kin: true }
  var animals: List<Animal> = [player]
  for i, seat in parents(standings(energy)) {
    parent = if seat == you { player } else { @animals[seat] }
    animals.push(parent.calf(seat, given_names[i], edit rng))
  }

  Herd { animals }
}

// For each calf in turn, the place that earned it.
const earning_places = places_by_litter()

fn places_by_litter() -> List<Int> {
  var places = List<Int>()
  for place, litter in litters { places.grow_by(litter, place) }
  places
}

claim every place in 0..herd_size {
  earning_places.count(other => other == place) == litter_at(place)
}

// Each calf's parent, given the standings.
fn parents(order: [Seat]) -> List<Seat> {
  require order.size == herd_size
  claim result.size == herd_size - 1
  claim every calf, place in earning_places { result[calf] == order[place] }

  earning_places.map(place => order[place])
}

fn Animal.calf(self, seat: Seat, name: Str, edit rng: Rng) -> Animal {
  is_throwback = rng.below(throwback_odds) == 0
  inherited = if is_throwback {
    Style.all[rng.below(Style.all.size)].founder
  } else {
    @habits.passed_on(edit rng)
  }

  own_name = if name == @name { "{name} II" } else { "{name}" }
  Animal { name: own_name, habits: inherited, parent: seat, is_throwback, is_kin: @is_kin }
}
