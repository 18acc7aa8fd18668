import browser
import ./art/arena
import ./art/pen { fit }
import ./art/valley { light_at }
import ./rules/game { Game }

fn animate(canvas: HTMLCanvasElement) {
  context = canvas.get_context("2d") else return
  shown = Game(1)
  loop {
    clock = await Window.next_frame() / 1000.0
    arena.draw(context, fit(canvas, context), shown, light_at(:dawn), clock)
  }
}

view Page() {
  <main>
    <h1>"Horns and Bluster"</h1>
    <canvas
      id="arena"
      role="img"
      aria-label="The valley"
      on.mount={await animate(element)}
    ></canvas>
  </main>
}
