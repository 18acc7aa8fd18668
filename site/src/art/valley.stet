// The valley. Its origin is the middle of the picture's bottom edge, so every y in it is negative.
import browser
import ../rules/season { Hour, Weather }
import ./color { Color, hex, ink, ivory }
import ./motion { blend, scatter }
import ./pen { Pen, at, dot, line, oval, shape }

const horizon = -290.0
const half_width = 900.0

pub data Light { zenith: Color, glow: Color, tint: Color, sun_x: F64, sun_y: F64, darkness: F64 }

pub table light_at(hour: Hour) -> Light {
  :dawn      => light(0x6a6fae, 0xffc596, 0xffe6d8, -150.0, -345.0, 0.0)
  :morning   => light(0x4c9fd6, 0xdcf1e6, 0xffffff, -110.0, -400.0, 0.0)
  :afternoon => light(0x4a94c6, 0xfdebb6, 0xfff7e2, 0.0, -400.0, 0.0)
  :dusk      => light(0x54397a, 0xff9455, 0xf5c3a8, 10.0, -335.0, 0.15)
  :night     => light(0x090d26, 0x2c3a6e, 0x6f7cb8, -90.0, -385.0, 1.0)
}

fn light(zenith: Int, glow: Int, tint: Int, sun_x: F64, sun_y: F64, darkness: F64) -> Light {
  Light { zenith: hex(zenith), glow: hex(glow), tint: hex(tint), sun_x, sun_y, darkness }
}

pub fn Light.toward(self, other: Light, share: F64) -> Light {
  Light {
    zenith: @zenith.mix(other.zenith, share),
    glow: @glow.mix(other.glow, share),
    tint: @tint.mix(other.tint, share),
    sun_x: blend(@sun_x, other.sun_x, share),
    sun_y: blend(@sun_y, other.sun_y, share),
    darkness: blend(@darkness, other.darkness, share),
  }
}

// `drift` is the color of what's on the wind: petals, pollen, leaves or snow.
data Land { ground: Color, leaves: Color, drift: Color }

table land_in(weather: Weather) -> Land {
  :spring => Land { ground: hex(0x86b061), leaves: hex(0x3f7d55), drift: hex(0xffd9e6) }
  :summer => Land { ground: hex(0x5c9c4f), leaves: hex(0x23623f), drift: hex(0xf7f2a8) }
  :autumn => Land { ground: hex(0xa88a52), leaves: hex(0x9c4a2a), drift: hex(0xe07b33) }
  :winter => Land { ground: hex(0xdbe6ec), leaves: hex(0x4f6f73), drift: hex(0xffffff) }
}

pub fn draw_backdrop(pen: Pen, sky: Light, weather: Weather, clock: F64) {
  draw_sky(pen, sky, clock)
  draw_mountains(pen, sky, clock)
  draw_plain(pen, sky, land_in(weather))
  draw_forest(pen, sky, land_in(weather))
}

fn draw_sky(pen: Pen, sky: Light, clock: F64) {
  fade = pen.create_linear_gradient(0, -500, 0, horizon - 20.0)
  fade.add_color_stop(0, sky.zenith.css())
  fade.add_color_stop(1, sky.glow.css())
  pen.fill_style = fade
  pen.fill_rect(-half_width, -1200, 2.0 * half_width, 1200)
  for i in 0..90 {
    twinkle = sky.darkness * (0.6 + 0.4 * (clock * 2.0 + F64(i)).sin())
    y = horizon - 450.0 * scatter(i, 2)
    dot(pen, across(i, 1), y, 0.6 + scatter(i, 3), ivory, opacity: twinkle)
  }

  for ring in 1..=3 {
    dot(pen, sky.sun_x, sky.sun_y, 22.0 + 13.0 * F64(ring), ivory, opacity: 0.08)
  }

  dot(pen, sky.sun_x, sky.sun_y, 22.0, ivory)
  for i in 0..7 {
    at(pen, drifted(across(i, 4), clock * 4.0), -390.0 - 34.0 * F64(i), 0.0, () => {
      cloud = "M-70 0 Q-62 -13 -42 -11 Q-30 -30 -6 -21 Q16 -29 28 -13 Q58 -16 72 0Z"
      shape(pen, cloud, sky.glow.mix(sky.zenith, 0.3))
    })
  }
}

fn draw_mountains(pen: Pen, sky: Light, clock: F64) {
  rock = hex(0x5d5478).under(sky.tint)
  at(pen, 0.0, horizon, 0.0, () => {
    west = "M-900 1 V-50 L-740 -84 L-610 -36 L-470 -70 L-390 -44 L-290 -66 L-170 -28 L-70 -46"
    east = "L20 -22 L280 -40 L370 -68 L480 -38 L620 -80 L760 -40 L900 -60 V1Z"
    shape(pen, "{west} {east}", rock.mix(sky.glow, 0.55))
    for i in 0..9 {
      rise = (F64(i) / 9.0 + clock * 0.03) % 1.0
      (x, y) = (140.0 + 90.0 * rise * rise, -92.0 - 80.0 * rise)
      dot(pen, x, y, 8.0 + 20.0 * rise, rock.mix(sky.glow, 0.5), opacity: 0.5 * (1.0 - rise))
    }

    shape(pen, "M0 1 Q90 -30 124 -92 L140 -88 L156 -93 Q196 -30 300 1Z", rock.mix(sky.glow, 0.25))
    shape(pen, "M156 -93 Q196 -30 300 1 H176 L158 -36 L164 -52 L146 -90Z", rock.mix(sky.glow, 0.1))
    line(pen, "M126 -91 L140 -87 L154 -92 M138 -86 L133 -70 L137 -60", hex(0xff8a4a), 2.5)
  })
}

fn draw_plain(pen: Pen, sky: Light, land: Land) {
  ground = land.ground.under(sky.tint)
  fade = pen.create_linear_gradient(0, horizon, 0, 0)
  fade.add_color_stop(0, ground.mix(sky.glow, 0.35).css())
  fade.add_color_stop(1, ground.mix(ink, 0.3).css())
  pen.fill_style = fade
  pen.fill_rect(-half_width, horizon, 2.0 * half_width, 20.0 - horizon)
  for i in 0..70 {
    at(pen, across(i, 5), -200.0 * scatter(i, 6), 0.0, () => {
      line(pen, "M-3 0 L-7 -7 M0 0 V-10 M3 0 L7 -7", ground.mix(ink, 0.35), 1.6)
    })
  }

  trampled = hex(0xc9a574).mix(land.ground, 0.25).under(sky.tint)
  oval(pen, 0.0, -52.0, (470.0, 58.0), trampled, opacity: 0.35)
  oval(pen, 0.0, -52.0, (425.0, 44.0), trampled, opacity: 0.75)
}

fn draw_forest(pen: Pen, sky: Light, land: Land) {
  leaves = land.leaves.under(sky.tint)
  for i in 0..110 {
    at(pen, across(i, 7), horizon + F64(i) / 25.0, 0.0, () => {
      size = 0.45 + 0.6 * scatter(i, 8)
      pen.scale(size, size)
      conifer = "M-14 0 L-6 -13 H-10 L-4 -24 H-7 L0 -38 L7 -24 H4 L10 -13 H6 L14 0Z"
      shape(pen, conifer, leaves.mix(sky.glow, 0.4 - F64(i) / 330.0))
    })
  }
}

pub fn draw_foreground(pen: Pen, sky: Light, weather: Weather, clock: F64) {
  land = land_in(weather)
  for x in [-720.0, -590.0, -470.0, 480.0, 610.0, 730.0] {
    at(pen, x, 12.0, 0.0, () => {
      pen.scale(1.5, 1.5)
      draw_fern(pen, 7, land.leaves.under(sky.tint).mix(ink, 0.45), clock + x)
    })
  }

  for i in 0..70 {
    x = drifted(across(i, 9), clock * 16.0) + 12.0 * (clock + F64(i)).sin()
    y = (700.0 * scatter(i, 10) + clock * (14.0 + 16.0 * scatter(i, 11))) % 700.0 - 700.0
    oval(pen, x, y, (2.6, 1.9), land.drift.under(sky.tint), opacity: 0.75)
  }
}

pub fn draw_fern(pen: Pen, fronds: Int, color: Color, clock: F64) {
  for i in 0..fronds {
    lean = (F64(i) - F64(fronds - 1) / 2.0) * 0.46 + 0.04 * (clock * 1.4 + F64(i)).sin()
    at(pen, 0.0, 0.0, lean, () => {
      lower = "M0 0 V-54 M-6 -21 L0 -16 L6 -21 M-8 -29 L0 -23 L8 -29 M-7 -36 L0 -30 L7 -36"
      line(pen, "{lower} M-6 -43 L0 -37 L6 -43 M-4 -49 L0 -44 L4 -49", color, 3.0)
    })
  }
}

fn across(index: Int, salt: Int) -> F64 { blend(-half_width, half_width, scatter(index, salt)) }

// What blows off the right edge comes back at the left.
fn drifted(x: F64, distance: F64) -> F64 {
  (x + half_width + distance) % (2.0 * half_width) - half_width
}
