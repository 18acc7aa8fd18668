// The picture of the contest, with each animal's card, energy and pairs laid over it.
import ../art/arena { Arena }
import ../play
import ../rules/contest { Card }
import ../rules/herd { you }
import ../rules/record { Record }
import ../rules/scene { Scene }
import ../words
import ./banner { Banner }
import ./pairs { Pairs }

pub view Ring() {
  live game = play.current
  live round = @game.season.round
  live is_dueling = @game.phase == :dueling

  <div class="ring">
    <Arena scene={Scene.of(@game)} beat={play.beat}/>
    if @game.is_season_over() {
      <Banner/>
    } else {
      <Plate
        id="you"
        name="You"
        card={@game.your_card()}
        energy={@game.energy()[you]}
        stake={if @is_dueling { @round.your_fighter().stake } else { none }}
        seen={Record.of(@game, you)}
      />
      <Plate
        id="rival"
        name={words.rival_name(@game)}
        card={@game.rival_card()}
        energy={@game.rival_energy()}
        stake={if @is_dueling { @round.rival_fighter().stake } else { none }}
        seen={Record.of_rival(@game)}
      />
    }
  </div>
}

// A card that's face down is none, so its strength is nowhere in the markup.
view Plate(name: Str, card: Card?, energy: Int?, stake: Int?, seen: Record?, ...div) {
  <div class="plate" ...>
    if card is some(strength) {
      <b class="strength" key={strength}><small>"Strength "</small>"{strength}"</b>
    } else {
      <b class="strength face-down" role="img" aria-label="A secret card">"?"</b>
    }
    <div>
      <strong>{name}</strong>
      <span class="energy">
        if energy is some(figure) { "{figure} energy" } else { "Energy hidden" }
      </span>
      if stake is some(amount) { <span class="stake">"{amount} at stake"</span> }
    </div>
    if seen is some(record) {
      <Pairs class="counted" name={name} pairs={record.pairs}/>
    }
  </div>
}
