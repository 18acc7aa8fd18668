// The main picture, which is painted afresh in every frame.
import browser
import ../rules/scene { Scene }
import ./acting { impact }
import ./duel
import ./motion { pulse }
import ./nursery
import ./pen { Pen, fit }
import ./valley { Light, light_at }

// This much of the valley always shows. A canvas of another shape shows more of the sky or the
// sides.
const least_width = 920.0
const least_height = 450.0

// The valley is painted only this wide.
const greatest_width = 1760.0

// Every act is over after this many seconds.
const curtain = 10.0

// A new act begins whenever `beat` changes.
pub view Arena(scene: Scene, beat: Int) {
  fn animate(canvas: HTMLCanvasElement) {
    context = canvas.get_context("2d") else return
    var sky = wanted_light(scene), acted_beat = beat
    var clock = await Window.next_frame() / 1000.0
    var beat_began = clock
    loop {
      if beat != acted_beat {
        acted_beat = beat
        beat_began = clock
      }

      size = fit(canvas, context)
      if Window.matches_media("(prefers-reduced-motion: reduce)") {
        draw(context, size, scene, wanted_light(scene), curtain, 0.0)
      } else {
        draw(context, size, scene, sky, clock - beat_began, clock)
      }

      now = await Window.next_frame() / 1000.0
      sky = sky.toward(wanted_light(scene), min(3.0 * (now - clock), 1.0))
      clock = now
    }
  }

  <canvas
    id="arena"
    role="img"
    aria-label="The herd in its valley"
    on.mount={await animate(element)}
  ></canvas>
}

fn wanted_light(scene: Scene) -> Light {
  light_at(if scene.subject is :hatching(_) { :morning } else { scene.hour })
}

// `time` is the seconds since the latest move, and `clock` runs on steadily for the scenery.
fn draw(pen: Pen, size: (F64, F64), scene: Scene, sky: Light, time: F64, clock: F64) {
  (width, height) = size
  zoom = max(min(width / least_width, height / least_height), width / greatest_width)
  pen.translate(width / 2.0, height)
  pen.scale(zoom, zoom)
  if scene.subject is :duel(seen)
      and not seen.is_paid_out
      and seen.yours.moves.last() == :lock_horns {
    pen.translate(8.0 * pulse(time, impact - 0.05, impact + 0.3) * (time * 70.0).sin(), 0)
  }

  valley.draw_backdrop(pen, sky, scene.weather, clock)
  match scene.subject {
    :duel(seen) => duel.draw(pen, seen, scene.weather.ferns, sky.tint, time, clock)
    :hatching(seen) => nursery.draw(pen, seen, zoom, sky.tint, time, clock)
  }

  valley.draw_foreground(pen, sky, scene.weather, clock)
}
