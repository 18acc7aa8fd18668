// The main picture, which is painted afresh in every frame.
import browser
import ../rules/game { Game }
import ./acting { impact }
import ./duel
import ./motion { pulse }
import ./nursery
import ./pen { Pen }
import ./valley { Light }

// This much of the valley always shows. A canvas of another shape shows more of the sky or the
// sides.
const least_width = 920.0
const least_height = 450.0

// The valley is painted only this wide.
const greatest_width = 1760.0

// `time` is the seconds since the latest move, and `clock` runs on steadily for the scenery.
pub fn draw(pen: Pen, size: (F64, F64), game: Game, sky: Light, time: F64, clock: F64) {
  (width, height) = size
  zoom = max(min(width / least_width, height / least_height), width / greatest_width)
  pen.translate(width / 2.0, height)
  pen.scale(zoom, zoom)
  if game.phase == :dueling and game.contest().ending is some(:clashed(_)) {
    pen.translate(8.0 * pulse(time, impact - 0.05, impact + 0.3) * (time * 70.0).sin(), 0)
  }

  valley.draw_backdrop(pen, sky, game.season.weather(), clock)
  if game.is_season_over() {
    nursery.draw(pen, game, sky.tint, time, clock)
  } else {
    duel.draw(pen, game, sky.tint, time, clock)
  }

  valley.draw_foreground(pen, sky, game.season.weather(), clock)
}
