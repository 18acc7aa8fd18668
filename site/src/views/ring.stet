// The picture of the contest, with each animal's card and energy laid over it.
import browser
import ../art/arena
import ../art/pen { fit }
import ../art/valley { Light, light_at }
import ../play
import ../rules/contest { Card }
import ../rules/herd { you }
import ../words
import ./report { Banner }

// Every act is over after this many seconds.
const curtain = 10.0

fn animate(canvas: HTMLCanvasElement) {
  context = canvas.get_context("2d") else return
  var sky = wanted_light(), beat = play.beat
  var clock = await Window.next_frame() / 1000.0
  var beat_began = clock
  loop {
    if play.beat != beat {
      beat = play.beat
      beat_began = clock
    }

    size = fit(canvas, context)
    if Window.matches_media("(prefers-reduced-motion: reduce)") {
      arena.draw(context, size, play.current, wanted_light(), curtain, 0.0)
    } else {
      arena.draw(context, size, play.current, sky, clock - beat_began, clock)
    }

    now = await Window.next_frame() / 1000.0
    sky = sky.toward(wanted_light(), min(3.0 * (now - clock), 1.0))
    clock = now
  }
}

fn wanted_light() -> Light {
  light_at(if play.current.is_season_over() { :morning } else { play.current.season.hour })
}

pub view Ring() {
  live game = play.current
  live round = @game.season.round
  live is_dueling = @game.phase == :dueling

  <div class="ring">
    <canvas
      id="arena"
      role="img"
      aria-label="The herd in its valley"
      on.mount={await animate(element)}
    ></canvas>
    if @game.is_season_over() {
      <Banner/>
    } else {
      <Plate
        id="you"
        name="You"
        card={@game.your_card()}
        energy={@game.energy()[you]}
        stake={if @is_dueling { @round.your_fighter().stake } else { none }}
      />
      <Plate
        id="rival"
        name={words.rival_name(@game)}
        card={@game.rival_card()}
        energy={@game.rival_energy()}
        stake={if @is_dueling { @round.rival_fighter().stake } else { none }}
      />
    }
  </div>
}

// A card that's face down is none, so its strength is nowhere in the markup.
view Plate(name: Str, card: Card?, energy: Int?, stake: Int?, ...div) {
  <div class="plate" ...>
    if card is some(strength) {
      <b class="strength" key={strength}><small>"Strength "</small>"{strength}"</b>
    } else {
      <b class="strength face-down" role="img" aria-label="A secret card">"?"</b>
    }
    <div>
      <strong>{name}</strong>
      <span class="energy">
        if energy is some(figure) { "{figure} energy" } else { "Energy hidden" }
      </span>
      if stake is some(amount) { <span class="stake">"{amount} at stake"</span> }
    </div>
  </div>
}
