// The rules, for a new player.
import widgets/dialog
import widgets/shortcuts
import ../keys
import ../lore
import ../rules/contest { Stage, top_card }
import ../rules/habits { Style }
import ../rules/herd { herd_size, litters }
import ../rules/season { grazing, starting_energy }
import ../words
import ./style_name { StyleName }

pub view Help(on.close) {
  <dialog.Dialog class="help" aria-label="The rules" on.close={on.close()}>
    <h2 tabindex="-1" autofocus>"Have the most calves you can in twelve seasons"</h2>
    <div class="parts">
      <div>
        <h3>"A contest"</h3>
        <p>
          "You and a rival each get a secret strength from 1 to {top_card}, and stake "
          "{Stage.stare.price} energy. Take turns to " <b>"bellow"</b> " ({Stage.bellow.price}), "
          <b>"paw"</b> " ({Stage.paw.price}) or " <b>"charge"</b> " ({Stage.charge.price}), "
          "each threat greater than the last. The poorer animal's energy is the limit for both."
        </p>
        <p>
          <b>"Yield"</b> " and you lose your stake. " <b>"Lock horns"</b> " to match a threat, "
          "and the stronger card wins. The winner takes the loser's stake, and the ferns."
        </p>
      </div>
      <div>
        <h3>"A season"</h3>
        <p>
          "All {herd_size} animals start with {starting_energy} energy, and graze for {grazing} more "
          "between their five contests. Each gets a 1 or 2, a 3 or 4, and so on, in any order."
        </p>
        <p>
          "The {litters.size} with the most energy have calves, and you win any tie. "
          "The calves replace everyone else. Most take after their parent, and "
          <b>"yours copy the way you played."</b>
        </p>
      </div>
      <div>
        <h3>"Count the cards"</h3>
        <p>
          "Choose a bar in the standings, or a name in the results, to read that animal's "
          <b>"record"</b>
          " of this season's contests. A card is shown if horns met, or if you were in that contest."
        </p>
        <p>
          "The pair of each shown card is "
          <b>"crossed off,"</b>
          " since it can't come again this season. "
          "A pair that's left may have been played unseen. In the night's contest, you can see only your own record."
        </p>
      </div>
      <div>
        <h3>"Pick your fight"</h3>
        <p>
          "Once a season, after the dawn, morning or afternoon contest, you may " <b>"challenge"</b>
          " any animal that's ahead of you. Look for a leader whose strong cards are gone."
        </p>
        <p>
          "It changes places with the rival that you'd have drawn, and all keep the cards that they were dealt. "
          "An unused challenge isn't carried over."
        </p>
        <p>
          <b>"A challenge is a risk."</b> " {words.forfeit_warning()} "
          "Yielding counts as losing. If you win or draw, nobody pays it."
        </p>
      </div>
      <div>
        <h3>"Read the frill"</h3>
        for kind in Style.all { <p><StyleName kind={kind}/>" {lore.portrait(kind)}"</p> }
      </div>
      <div>
        <h3>"Keys"</h3>
        <shortcuts.Sheet commands={keys.commands()}/>
      </div>
    </div>
    <button class="primary" on.click={on.close()}>"Back to the herd"</button>
  </dialog.Dialog>
}
