// The main picture, which is painted afresh in every frame.
import browser
import ../rules/game { Game }
import ./coat
import ./pen { Pen, at }
import ./triceratops { Pose }
import ./valley { Light }

// This much of the valley always shows. A canvas of another shape shows more of the sky or the
// sides.
const least_width = 920.0
const least_height = 450.0

// The valley is painted only this wide.
const greatest_width = 1760.0

pub fn draw(pen: Pen, size: (F64, F64), game: Game, sky: Light, clock: F64) {
  (width, height) = size
  zoom = max(min(width / least_width, height / least_height), width / greatest_width)
  pen.translate(width / 2.0, height)
  pen.scale(zoom, zoom)
  valley.draw_backdrop(pen, sky, game.season.weather(), clock)
  at(pen, 0.0, -50.0, 0.0, () => {
    triceratops.draw(pen, Pose { x: -270.0 }, coat.yours, sky.tint)
    triceratops.draw(pen, Pose { x: 270.0, facing: -1.0 }, coat.of(game.rival()), sky.tint)
  })

  valley.draw_foreground(pen, sky, game.season.weather(), clock)
}
