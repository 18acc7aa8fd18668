// The noise, the dust and the sparks that go with an act.
import browser
import math { tau }
import ./acting { Act, home, impact }
import ./color { Color, hex, ivory }
import ./motion { progress, pulse, scatter }
import ./pen { Pen, at, dot, line }

const dust = hex(0xe6cfa5)

pub fn draw(pen: Pen, act: Act, time: F64, light: Color) {
  match act {
    :make(:bellow) => draw_roar(pen, time)
    :make(:paw) => for start in [0.15, 0.45, 0.75] {
      draw_dust(pen, home + 30.0, time - start, light)
    }
    :make(:charge) => {
      draw_dust(pen, home - 70.0, time - 0.2, light)
      draw_dust(pen, home + 190.0, time - 0.45, light)
    }
    :clash(_) => {
      draw_dust(pen, home + 50.0, time - impact, light)
      draw_sparks(pen, time - impact)
    }
    else => {}
  }
}

fn draw_roar(pen: Pen, time: F64) {
  for i in 0..4 {
    age = progress(time - 0.13 * F64(i), 0.15, 0.6)
    (x, reach) = (170.0 * age, 12.0 + 50.0 * age)
    at(pen, home + 165.0, -118.0, -0.15, () => {
      wave = "M{x} {-reach} Q{x + reach * 0.7} 0 {x} {reach}"
      line(pen, wave, ivory, 5.0, opacity: pulse(age, 0.0, 1.0))
    })
  }
}

fn draw_dust(pen: Pen, x: F64, time: F64, light: Color) {
  if not 0.0 < time < 0.6 { return }
  age = time / 0.6
  for i in 0..9 {
    (back, up) = (130.0 * scatter(i, 20) * age, 46.0 * scatter(i, 21) * age)
    dot(pen, x - back, -4.0 - up, 6.0 + 15.0 * age, dust.under(light), opacity: 0.7 * (1.0 - age))
  }
}

fn draw_sparks(pen: Pen, time: F64) {
  if not 0.0 < time < 0.4 { return }
  age = time / 0.4
  dot(pen, 0.0, -95.0, 20.0 + 70.0 * age, ivory, opacity: 0.4 * (1.0 - age))
  for i in 0..7 {
    at(pen, 0.0, -95.0, tau * F64(i) / 7.0, () => {
      line(
        pen,
        "M{20.0 + (90.0 + 70.0 * scatter(i, 22)) * age} 0 h26",
        hex(0xffe27a),
        5.0,
        opacity: 1.0 - age,
      )
    })
  }
}
