// The nests at a season's end. There's one for each parent, with the best places in front.
import browser
import ../rules/herd { Animal, you }
import ../rules/scene { Hatching }
import ./coat
import ./color { Color, hex, ink, ivory }
import ./motion { ease, pulse }
import ./pen { Pen, at, line, oval, shape }
import ./triceratops

const egg_width = 58.0
const nest_gap = 44.0

// In a picture that's scaled down further than this, as on a phone, the names are too small to
// read. Larger ones would overlap, so just the player's is kept, and it's this many pixels high.
const least_zoom_for_names = 0.75
const lone_name_pixels = 14.0

const name_size = 16.0
const tag_height = 23.0

// A row holds the nests from place `first` up to place `end`.
data Row { first: Int, end: Int, y: F64, size: F64 }

const rows = [
  Row { first: 8, end: 15, y: -246.0, size: 0.64 },
  Row { first: 3, end: 8, y: -156.0, size: 0.82 },
  Row { first: 0, end: 3, y: -46.0, size: 1.0 },
]

// `zoom` is how many of the screen's pixels go to one of the valley's units.
pub fn draw(pen: Pen, hatching: Hatching, zoom: F64, light: Color, time: F64, clock: F64) {
  var your_nest: (F64, F64)? = none
  for row in rows {
    parents = hatching.order[row.first..row.end]
    clutches = parents.map(seat => hatching.calves.animals.filter(calf => calf.parent == seat))
    var left = -clutches.sum(clutch => nest_width(clutch)) / 2.0
    for i, clutch in clutches {
      x = (left + nest_width(clutch) / 2.0) * row.size
      at(pen, x, row.y, 0.0, () => {
        pen.scale(row.size, row.size)
        draw_nest(pen, clutch, light, time - 0.08 * F64(row.first + i), clock + F64(i))
      })

      if zoom >= least_zoom_for_names {
        name = hatching.parents.animals[parents[i]].name
        draw_name(pen, (x, row.y + 19.0 * row.size), row.size, name, parents[i] == you)
      } else if parents[i] == you {
        your_nest = (x, row.y)
      }

      left += nest_width(clutch)
    }
  }

  // This comes last, so that the nests in front don't cover it. It hangs below the nest, as far as
  // the picture's edge allows.
  if your_nest is some((x, y)) {
    size = lone_name_pixels / name_size / zoom
    drop = size * tag_height / 2.0
    draw_name(pen, (x, min(y + drop + 5.0, -drop)), size, "You", true)
  }
}

fn nest_width(clutch: [Animal]) -> F64 { F64(clutch.size) * egg_width + nest_gap }

fn draw_nest(pen: Pen, clutch: [Animal], light: Color, time: F64, clock: F64) {
  reach = F64(clutch.size) * egg_width / 2.0
  oval(pen, 0.0, -2.0, (reach + 16.0, 20.0), hex(0x9a7444).under(light))
  oval(pen, 0.0, -6.0, (reach + 7.0, 13.0), hex(0x5e4229).under(light))
  for i, calf in reverse clutch {
    age = time - 0.07 * F64(i)
    wobble =
      0.2 * pulse(age, 0.0, 0.7) * (age * 35.0).sin() + 0.04 * (2.0 * clock + F64(2 * i)).sin()
    at(pen, (F64(i) + 0.5) * egg_width - reach, 0.0, wobble, () => draw_egg(pen, calf, light, age))
  }
}

fn draw_egg(pen: Pen, calf: Animal, light: Color, age: F64) {
  hatched = ease(age, 0.6, 0.9)
  if hatched > 0.0 {
    at(pen, -6.0, -20.0 - 18.0 * hatched, -0.15, () => {
      pen.scale(0.36 * hatched, 0.44 * hatched)
      triceratops.draw_hatchling(pen, coat.of(calf), light)
    })
  }

  top = if hatched > 0.0 {
    "L15 -29 L8 -20 L0 -29 L-8 -21 L-16 -31Z"
  } else {
    "C22 -70 -22 -70 -23 -24Z"
  }

  shell = "M-23 -24 C-23 8 23 8 23 -24 {top}"
  shape(pen, shell, ivory.under(light))
  line(pen, shell, ink, 1.2, opacity: 0.6)
  line(pen, "M-12 -13 h.1 M3 -7 h.1 M13 -15 h.1", hex(0xc9a574), 4.5)
}

fn draw_name(pen: Pen, middle: (F64, F64), size: F64, name: Str, is_yours: Bool) {
  at(pen, middle.0, middle.1, 0.0, () => {
    pen.scale(size, size)
    pen.font = "700 {name_size}px system-ui, sans-serif"
    pen.text_align = :center
    half = pen.measure_text(name).width / 2.0
    line(pen, "M{-half} 0 H{half}", if is_yours { hex(0xffc95e) } else { ink }, tag_height)
    pen.fill_style = (if is_yours { ink } else { ivory }).css()
    pen.fill_text(name, 0, 5.5)
  })
}
