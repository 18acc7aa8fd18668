// The family chart, with its key and a caption for the animal that's pointed at.
import browser
import widgets/list_keys
import ../art/chart { Grid, column_count }
import ../art/pen { fit }
import ../lore
import ../play
import ../rules/family { Spot, lay_out }
import ../rules/game { season_count }
import ../rules/habits { Style }
import ../rules/herd { herd_size }
import ../rules/season { weather_of }
import ./style_name { StyleName }

var pointed: Spot? = none

live generations = play.current.generations
live columns = lay_out(@generations)

live picked: Spot? = if @pointed is some(spot) and spot.column < @generations.size {
  spot
} else {
  none
}

live shown_column = @picked?.column else (@generations.size - 1)

fn point(event: PointerEvent) {
  @pointed = Grid { width: event.width, height: event.height }.spot_at(event.x, event.y)
}

// The keys start from the player's dot in the youngest generation.
fn point_by_key(event: KeyEvent) {
  if event.alt or event.meta { return }
  var spot = @picked else Spot { column: @generations.size - 1, row: 0 }
  if list_keys.move_for(event.key, :column) is some(move) {
    spot.row = moved(move, spot.row, herd_size)
  } else {
    move = list_keys.move_for(event.key, :row) else return
    spot.column = moved(move, spot.column, @generations.size)
  }

  event.prevent_default()
  @pointed = spot
}

fn moved(move: list_keys.Move, from: Size, count: Size) -> Size {
  list_keys.item_after(move, from, count, :stop, _ => true) else panic("the keys stop at the ends")
}

pub view FamilyChart() {
  live herd = @generations[@shown_column]

  task paint {
    restart on play.beat, @picked

    await next_draw()
    canvas = document.element("canvas#chart")
    context = canvas.get_context("2d") else return
    loop {
      (width, height) = fit(canvas, context)
      chart.draw(context, Grid { width, height }, @generations, @columns, @picked)
      await Window.wait_for(["resize"])
    }
  }

  <section class="panel padded" id="family" aria-label="Family chart">
    <div class="top">
      <h2>"Family chart"</h2>
      <div class="caption" data-sample={lore.sample_introduction}>
        <p class="muted">
          if @picked is some(spot) {
            {lore.introduction(@generations, spot.column, @columns[spot.column][spot.row].seat)}
          } else {
            "Each dot is an animal. Point, or use the arrow keys."
          }
        </p>
      </div>
      <ul>
        for kind in Style.all {
          <li><StyleName kind={kind}/>" " <span class="count">"{@herd.count(kind)}"</span></li>
        }
        <li>
          <b class="style-name yours">"Your kin"</b>" "
          <span class="count">"{@herd.kin_count()}"</span>
        </li>
      </ul>
    </div>
    <canvas
      id="chart"
      role="img"
      aria-label={lore.chronicle(@generations)}
      tabindex="0"
      on.keydown={point_by_key(event)}
      on.blur={@pointed = none}
      on.pointerdown={point(event)}
      on.pointermove={point(event)}
      on.pointerleave={if not event.touch { @pointed = none }}
    ></canvas>
    <ol aria-hidden="true">
      for column in 0..column_count {
        <li class.shown={column == @shown_column}>
          if column == season_count {
            "Heirs"
          } else {
            "{column + 1}"
            <span>" {weather_of(column + 1).name}"</span>
          }
        </li>
      }
    </ol>
  </section>
}
