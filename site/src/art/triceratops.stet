// A triceratops, about 360 units long. It's drawn facing right, with the origin between its feet.
import browser
import math { pi }
import ../rules/habits { Style }
import ./coat { Coat }
import ./color { Color, ink, ivory }
import ./pen { Pen, at, dot, line, oval, shape }

pub data Pose {
  x: F64 = 0.0,
  // This is 1 when it faces right and -1 when it faces left, and in between as it turns.
  facing: F64 = 1.0,
  // How far the legs swing. Where they are in their swing follows from x, so the feet don't slide.
  stride: F64 = 0.0,
  // These are angles, clockwise.
  lean: F64 = 0.0,
  head: F64 = 0.0,
  jaw: F64 = 0.0,
  forefoot: F64 = 0.0,
}

const body = """
  M-176 -56 C-140 -56 -118 -78 -92 -104 C-62 -136 8 -142 48 -116 C62 -108 78 -104 88 -98 L84 -56
  C60 -44 44 -34 10 -32 C-30 -30 -62 -38 -84 -48 C-112 -44 -150 -40 -176 -56Z
  """
const belly = """
  M-160 -49 C-120 -48 -100 -54 -82 -58 C-40 -44 30 -44 84 -68 L84 -56 C60 -44 44 -34 10 -32
  C-30 -30 -62 -38 -84 -48 C-110 -44 -136 -43 -160 -49Z
  """
const stripes = """
  M-124 -71 L-113 -58 L-114 -81Z M-102 -94 L-88 -76 L-91 -105Z M-73 -118 L-60 -102 L-58 -125Z
  M-37 -130 L-22 -100 L-20 -132Z M-2 -131 L6 -96 L15 -129Z M30 -124 L32 -100 L44 -118Z
  """

const hind_leg =
  "M28 -6 C28 14 18 28 14 42 L16 66 Q24 70 23 78 H-17 Q-19 60 -18 44 C-24 28 -30 10 -28 -10"

const front_leg = "M18 -4 C18 10 12 22 12 34 L14 56 Q21 59 20 66 H-14 V34 C-18 20 -20 8 -18 -8"
const skull = """
  M-10 -18 C0 -42 34 -42 52 -24 C64 -14 80 -12 90 -2 C96 6 96 14 94 20 L60 17
  C44 18 36 20 26 22 L14 38 L6 24 C-10 18 -16 0 -10 -18Z
  """
const jaw = "M-10 -4 L62 -4 C64 6 58 13 48 13 C30 16 4 20 -10 8Z"
const beak = "M84 -7 C100 -2 106 16 98 32 C94 24 88 20 78 19 C84 10 86 2 84 -7Z"
const brow_horn = "M28 -32 C50 -50 80 -58 112 -64 C88 -48 66 -36 46 -21 C38 -20 30 -25 28 -32Z"
const nose_horn = "M66 -13 C72 -22 78 -28 85 -37 C87 -26 86 -16 83 -7 Q73 -7 66 -13Z"
const star = "M0 -14 L4 -4 L14 0 L4 4 L0 14 L-4 4 L-14 0 L-4 -4Z"

data Paints { hide: Color, shade: Color, frill: Color, bone: Color }

fn paints(coat: Coat, light: Color) -> Paints {
  hide = coat.hide.under(light)
  Paints {
    hide,
    shade: hide.mix(ink, 0.3),
    frill: coat.frill.under(light),
    bone: ivory.under(light),
  }
}

pub fn draw(pen: Pen, pose: Pose, coat: Coat, light: Color) {
  paint = paints(coat, light)
  swing = pose.stride * (pose.x / 17.0).sin()
  at(pen, pose.x, 0.0, 0.0, () => {
    pen.scale(pose.facing, 1)
    oval(pen, 5.0, 0.0, (140.0, 12.0), ink, opacity: 0.25)

    // It rears and leans from its hind feet.
    pen.translate(-52, -8.0 * swing.abs())
    pen.rotate(pose.lean)
    pen.translate(52, 0)
    at(pen, -32.0, -82.0, -swing, () => part(pen, hind_leg, paint.shade))
    at(pen, 62.0, -70.0, swing, () => part(pen, front_leg, paint.shade))
    draw_body(pen, paint)
    at(pen, -56.0, -78.0, swing, () => {
      draw_leg(pen, hind_leg, 78.0, paint)
      if coat.has_star { shape(pen, star, paint.bone) }
    })

    at(pen, 38.0, -66.0, pose.forefoot - swing, () => draw_leg(pen, front_leg, 66.0, paint))
    at(pen, 80.0, -84.0, pose.head, () => draw_head(pen, pose.jaw, coat.pattern, paint))
  })
}

// A much plainer drawing, for the herd in the distance.
pub fn draw_distant(pen: Pen, pose: Pose, coat: Coat, light: Color) {
  paint = paints(coat, light)
  step = 40.0 * pose.stride * (pose.x / 17.0).sin()
  at(pen, pose.x, 0.0, 0.0, () => {
    pen.scale(pose.facing, 1)
    oval(pen, 5.0, 0.0, (140.0, 16.0), ink, opacity: 0.2)
    line(pen, "M-52 -60 L{step - 52.0} -14 M42 -60 L{42.0 - step} -14", paint.shade, 36.0)
    shape(pen, body, paint.shade)
    at(pen, 80.0, -84.0, pose.head, () => {
      oval(pen, -4.0, -34.0, (48.0, 64.0), paint.frill)
      shape(pen, skull, paint.shade)
      shape(pen, "{brow_horn} {nose_horn}", paint.bone)
    })
  })
}

// Just the head, with buds for horns.
pub fn draw_hatchling(pen: Pen, coat: Coat, light: Color) {
  paint = paints(coat, light)
  oval(pen, 14.0, 30.0, (42.0, 40.0), paint.shade)
  at(pen, -2.0, -32.0, -0.42, () => draw_frill(pen, coat.pattern, paint))
  at(pen, 24.0, 20.0, 0.15, () => part(pen, jaw, paint.hide.mix(paint.bone, 0.25)))
  part(pen, skull, paint.hide)
  part(pen, beak, paint.shade)
  part(pen, "M30 -33 Q56 -68 50 -25Z M68 -14 Q84 -36 83 -7Z", paint.bone)
  oval(pen, 32.0, -6.0, (15.0, 12.5), ivory)
  oval(pen, 35.0, -6.0, (9.5, 8.0), ink)
}

fn part(pen: Pen, outline: Str, color: Color) {
  shape(pen, outline, color)
  line(pen, outline, color.mix(ink, 0.7), 2.5)
}

fn draw_body(pen: Pen, paint: Paints) {
  shape(pen, body, paint.hide)
  shape(pen, belly, paint.hide.mix(paint.bone, 0.35))
  shape(pen, stripes, paint.shade)
  line(pen, body, paint.hide.mix(ink, 0.7), 2.5)
}

fn draw_leg(pen: Pen, outline: Str, length: F64, paint: Paints) {
  part(pen, outline, paint.hide)
  for x in [-5.0, 5.0, 15.0] { oval(pen, x, length - 4.0, (4.0, 3.2), paint.bone) }
}

fn draw_head(pen: Pen, gape: F64, pattern: Style?, paint: Paints) {
  at(pen, -2.0, -32.0, -0.42, () => draw_frill(pen, pattern, paint))
  at(pen, 2.0, -2.0, -0.14, () => part(pen, brow_horn, paint.bone.mix(ink, 0.2)))
  at(pen, 24.0, 20.0, gape, () => part(pen, jaw, paint.hide.mix(paint.bone, 0.25)))
  part(pen, skull, paint.hide)
  part(pen, beak, paint.shade.mix(ink, 0.35))
  part(pen, brow_horn, paint.bone)
  part(pen, nose_horn, paint.bone)
  oval(pen, 72.0, 2.0, (4.0, 2.8), paint.shade.mix(ink, 0.5))
  dot(pen, 31.0, -8.0, 7.0, ivory)
  dot(pen, 33.5, -7.5, 3.8, ink)
  line(pen, "M21 -18 L41 -12", paint.shade.mix(ink, 0.5), 4.5)
}

fn draw_frill(pen: Pen, pattern: Style?, paint: Paints) {
  for i in 0..9 {
    angle = pi * (0.72 + 0.14 * F64(i))
    at(pen, 41.0 * angle.cos(), 57.0 * angle.sin(), angle, () => {
      part(pen, "M-3 -8 Q8 -5 11 0 Q8 5 -3 8Z", paint.bone.mix(paint.hide, 0.2))
    })
  }

  part(pen, "M0 -58 A42 58 0 1 0 0 58 A42 58 0 1 0 0 -58Z", paint.frill)
  (marks, width) = frill_marks(pattern)
  line(pen, marks, paint.frill.mix(paint.shade, 0.7), width)
}

table frill_marks(pattern: Style?) -> (Str, F64) {
  some(:bully)    => ("M-30 18 L-17 5 L-33 -8 L-13 -14 L-23 -36 L-3 -25 L0 -49 L10 -26 L23 -36", 4.5)
  some(:coward)   => ("M-28 12 h.1 M-27 -12 h.1 M-18 -33 h.1 M0 -43 h.1 M18 -32 h.1 M-4 -20 h.1", 11.0)
  some(:proud)    => ("M-33 12 L0 8 M-32 -12 L0 6 M-22 -35 L4 4 M-2 -48 L6 0 M19 -38 L12 0", 5.0)
  some(:stubborn) => ("M-29 18 A31 46 0 1 1 29 -16 M-18 12 A19 32 0 1 1 18 -10", 5.0)
  none            => ("M-30 20 A33 48 0 1 1 31 -16", 3.0)
}
