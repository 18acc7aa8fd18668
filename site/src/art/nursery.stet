// The nests at a season's end. There's one for each parent, with the best places in front.
import browser
import ../rules/herd { Animal, you }
import ../rules/scene { Hatching }
import ./coat
import ./color { Color, hex, ink, ivory }
import ./motion { ease, pulse }
import ./pen { Pen, at, line, oval, shape }
import ./triceratops

const egg_width = 58.0
const nest_gap = 44.0

// A row holds the nests from place `first` up to place `end`.
data Row { first: Int, end: Int, y: F64, size: F64 }

const rows = [
  Row { first: 8, end: 15, y: -246.0, size: 0.64 },
  Row { first: 3, end: 8, y: -156.0, size: 0.82 },
  Row { first: 0, end: 3, y: -46.0, size: 1.0 },
]

pub fn draw(pen: Pen, hatching: Hatching, light: Color, time: F64, clock: F64) {
  for row in rows {
    parents = hatching.order[row.first..row.end]
    clutches = parents.map(seat => hatching.calves.animals.filter(calf => calf.parent == seat))
    var left = -clutches.sum(clutch => nest_width(clutch)) / 2.0
    for i, clutch in clutches {
      at(pen, (left + nest_width(clutch) / 2.0) * row.size, row.y, 0.0, () => {
        pen.scale(row.size, row.size)
        draw_nest(pen, clutch, light, time - 0.08 * F64(row.first + i), clock + F64(i))
        draw_name(pen, hatching.parents.animals[parents[i]].name, parents[i] == you)
      })

      left += nest_width(clutch)
    }
  }
}

fn nest_width(clutch: [Animal]) -> F64 { F64(clutch.size) * egg_width + nest_gap }

fn draw_nest(pen: Pen, clutch: [Animal], light: Color, time: F64, clock: F64) {
  reach = F64(clutch.size) * egg_width / 2.0
  oval(pen, 0.0, -2.0, (reach + 16.0, 20.0), hex(0x9a7444).under(light))
  oval(pen, 0.0, -6.0, (reach + 7.0, 13.0), hex(0x5e4229).under(light))
  for i, calf in reverse clutch {
    age = time - 0.07 * F64(i)
    wobble =
      0.2 * pulse(age, 0.0, 0.7) * (age * 35.0).sin() + 0.04 * (2.0 * clock + F64(2 * i)).sin()
    at(pen, (F64(i) + 0.5) * egg_width - reach, 0.0, wobble, () => draw_egg(pen, calf, light, age))
  }
}

fn draw_egg(pen: Pen, calf: Animal, light: Color, age: F64) {
  hatched = ease(age, 0.6, 0.9)
  if hatched > 0.0 {
    at(pen, -6.0, -20.0 - 18.0 * hatched, -0.15, () => {
      pen.scale(0.36 * hatched, 0.44 * hatched)
      triceratops.draw_hatchling(pen, coat.of(calf), light)
    })
  }

  top = if hatched > 0.0 {
    "L15 -29 L8 -20 L0 -29 L-8 -21 L-16 -31Z"
  } else {
    "C22 -70 -22 -70 -23 -24Z"
  }

  shell = "M-23 -24 C-23 8 23 8 23 -24 {top}"
  shape(pen, shell, ivory.under(light))
  line(pen, shell, ink, 1.2, opacity: 0.6)
  line(pen, "M-12 -13 h.1 M3 -7 h.1 M13 -15 h.1", hex(0xc9a574), 4.5)
}

fn draw_name(pen: Pen, name: Str, is_yours: Bool) {
  pen.font = "700 16px system-ui, sans-serif"
  pen.text_align = :center
  half = pen.measure_text(name).width / 2.0
  line(pen, "M{-half} 19 H{half}", if is_yours { hex(0xffc95e) } else { ink }, 23.0)
  pen.fill_style = (if is_yours { ink } else { ivory }).css()
  pen.fill_text(name, 0, 24.5)
}
