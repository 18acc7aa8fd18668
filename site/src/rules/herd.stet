// The herd, and how one generation gives way to the next.
import random { Rng }
import ./habits { Habits, Style }
import ./names

pub const herd_size = 36

// An animal's position in the herd, which runs from the eldest to the youngest.
pub type Seat = Int where 0 <= it < herd_size

// The player is the one animal that lives through every season.
pub const you = 0

// One calf in this many takes after a founder and not its parent, so no style is lost for good.
const throwback_odds = 10

// How many calves each place in the standings earns. They fill every seat but the player's.
pub const litters = [5, 4, 4, 3, 3, 3, 2, 2, 2, 2, 1, 1, 1, 1, 1]

// Places count from 0.
pub fn litter_at(place: Int) -> Int { litters.get(place) else 0 }

claim every place in 1..herd_size { litter_at(place - 1) >= litter_at(place) }

pub data Animal {
  name: Text,
  habits: Habits,
  // The parent's seat in the generation before. The founders and the player have none.
  parent: Seat? = none,
  is_throwback: Bool = false,
  // True of the player and of all their descendants.
  is_kin: Bool = false,
}

pub type Herd { pub readonly animals: List<Animal> }
  claim @animals.size == herd_size

pub fn Herd.founders(edit rng: Rng) -> Herd {
  given_names = names.draw(herd_size, edit rng)
  var animals = List.filled_by(herd_size, seat => {
    Animal { name: given_names[seat], habits: Style.all[(seat + 2) % Style.all.size].founder }
  })

  animals[you].name = "You"
  animals[you].is_kin = true
  Herd { animals }
}

pub fn Herd.rivals(self) -> [Animal] { @animals[you + 1..] }

pub fn Herd.count(self, style: Style) -> Int {
  @rivals().count(animal => animal.habits.style() == style)
}

pub fn Herd.kin_count(self) -> Int { @rivals().count(animal => animal.is_kin) }

spec fn outranks(energy: [Size], one: Int, other: Int) -> Bool {
  require 0 <= one < energy.size and 0 <= other < energy.size

  energy[one] > energy[other] or (energy[one] == energy[other] and one < other)
}

// The seats, from the most energy to the least. A tie goes to the elder.
pub fn standings(energy: [Size]) -> List<Seat> {
  require energy.size == herd_size
  claim never panics
  claim result.size == herd_size
  claim every seat in 0..herd_size { result.count(other => other == seat) == 1 }
  claim every seat: Seat { result.has(seat) }
  claim every place in 1..herd_size { energy[result[place - 1]] >= energy[result[place]] }
  claim every later in 0..herd_size {
    every earlier in 0..later { outranks(energy, result[earlier], result[later]) }
  }

  var seats = all_seats()
  seats.sort_by(seat => -energy[seat])
  seats
}

pub fn all_seats() -> List<Seat> {
  claim result.size == herd_size and every i, seat in result { seat == i }
  claim every seat: Seat { result.has(seat) }

  var seats = List<Seat>()
  for seat in 0..herd_size { seats.push(seat) }
  seats
}

// Whether this is a generation that `elders` could have, if they ended their season with this
// energy and the player showed these habits.
pub spec fn Herd.is_bred_from(self, elders: Herd, energy: [Size], your_habits: Habits) -> Bool {
  energy.size == herd_size
    and @animals[you] == Animal { name: "You", habits: your_habits, is_kin: true }
    and (every place, seat in standings(energy) { @litter_of(seat) == litter_at(place) })
    and every seat in 1..herd_size {
      calf = @animals[seat]
      calf.parent is some(parent)
        and calf.takes_after(if parent == you { @animals[you] } else { elders.animals[parent] })
    }
}

pub spec fn Herd.litter_of(self, parent: Int) -> Int {
  @animals.count(calf => calf.parent == parent)
}

pub spec fn Animal.takes_after(self, parent: Animal) -> Bool {
  @is_kin == parent.is_kin
    and if @is_throwback {
      any style: Style { @habits == style.founder }
    } else {
      @habits.distance(parent.habits) <= 1
    }
}

// The next generation, given each animal's energy at the season's end, and the habits that the
// player showed.
pub fn Herd.bred(self, energy: [Size], your_habits: Habits, edit rng: Rng) -> Herd {
  require energy.size == herd_size
  claim result.is_bred_from(self, energy, your_habits)
  claim every seat in 1..herd_size {
    result.animals[seat].parent == parents(standings(energy))[seat - 1]
  }

  given_names = names.draw(herd_size, edit rng)
  player = Animal { name: "You", habits: your_habits, is_kin: true }
  var animals: List<Animal> = [player]
  calf_parents = parents(standings(energy))
  for i, seat in calf_parents {
    invariant animals.size == i + 1 and animals[you] == player
    invariant every other in 0..herd_size {
      animals.count(calf => calf.parent == other) == calf_parents[..i].count(it => it == other)
    }

    invariant every born in 1..=i {
      elder = calf_parents[born - 1]
      animals[born].parent == elder
        and animals[born].takes_after(if elder == you { player } else { @animals[elder] })
    }

    parent = if seat == you { player } else { @animals[seat] }
    animals.push(parent.calf(seat, given_names[i], edit rng))
  }

  Herd { animals }
}

pub proof fn doing_better_never_costs_calves(
  calves: Herd,
  elders: Herd,
  energy: [Size],
  your_habits: Habits,
  better: Seat,
  worse: Seat,
) {
  require calves.is_bred_from(elders, energy, your_habits) and energy[better] > energy[worse]
  claim calves.litter_of(better) >= calves.litter_of(worse)
}

// For each calf in turn, the place that earned it.
const earning_places = places_by_litter()

fn places_by_litter() -> List<Int> {
  var places = List<Int>()
  for place, litter in litters { places.grow_by(litter, place) }
  places
}

claim every place in 0..herd_size {
  earning_places.count(other => other == place) == litter_at(place)
}

// Each calf's parent, given the standings.
fn parents(order: [Seat]) -> List<Seat> {
  require order.size == herd_size
  claim result.size == herd_size - 1
  claim every calf, place in earning_places { result[calf] == order[place] }
  claim if order.all_distinct(seat => seat) {
    every place, seat in order { result.count(parent => parent == seat) == litter_at(place) }
  }

  earning_places.map(place => order[place])
}

fn Animal.calf(self, seat: Seat, name: Str, edit rng: Rng) -> Animal {
  claim result.parent == seat and result.takes_after(self)

  is_throwback = rng.below(throwback_odds) == 0
  inherited = if is_throwback {
    Style.all[rng.below(Style.all.size)].founder
  } else {
    @habits.passed_on(edit rng)
  }

  own_name = if name == @name { "{name} II" } else { "{name}" }
  Animal { name: own_name, habits: inherited, parent: seat, is_throwback, is_kin: @is_kin }
}
