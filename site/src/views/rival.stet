// What the player can tell about a rival from its frill.
import ../lore
import ../play
import ../rules/contest { Move, Stage, Standoff, top_card }
import ../rules/habits { Style }
import ../words
import ./style_name { StyleName }

pub view RivalNotes() {
  <section class="panel padded" id="notes" aria-label="Your rival">
    if play.current.rival() is some(rival) {
      <hgroup>
        <h2>"{rival.name} " <StyleName kind={rival.habits.style()}/></h2>
        <p>{lore.rival_pedigree(play.current, rival)}</p>
      </hgroup>
      <p>{lore.portrait(rival.habits.style())}</p>
      <Playbook kind={rival.habits.style()} limit={play.current.contest().standoff().limit}/>
    } else {
      <h2>"Who's there?"</h2>
      <p>
        "It's too dark to see frills. "
        if play.current.rival_energy() is none {
          "Your rival could be any of the herd, so play the odds."
        } else {
          "But your rival is so tired that it limits the stakes, and that's a clue."
        }
      </p>
      <ul class="odds">
        for kind in Style.all {
          count = play.current.season.herd.count(kind)
          <li class={kind.name}>
            <StyleName kind={kind}/>
            <i class="swatch" style.width="{count * 4}px"></i>
            " {count}"
          </li>
        }
      </ul>
    }
  </section>
}

// This is the founder's way of playing. A rival's own habits stay secret, and may have drifted.
view Playbook(kind: Style, limit: Int) {
  <dl class="playbook">
    for stage in Stage.all {
      <dt>
        if stage == :stare { "Opening" } else { "To a {stage.name}" }
      </dt>
      <dd>
        for card in 1..=top_card {
          move = kind.founder.choose(card, Standoff { stage, limit })
          label = "{words.move_name(move)} with {card}"
          <span class="swatch {move.name}" role="img" aria-label={label} data-tip={label}>
            "{card}"
          </span>
        }
      </dd>
    }
  </dl>
  <small class="key muted">
    for move in Move.all {
      <span><i class="swatch {move.name}"></i>{words.move_name(move)}</span>
    }
  </small>
  <small class="muted">"That's its kind's usual play. Calves drift from it."</small>
}
