// The five pairs that a hand is dealt from, with those that have been seen crossed off.
import ../rules/record { CardPair }
import ../words

// A screen reader passes over a line through the text, so the label says it in words.
fn spoken(pairs: [CardPair]) -> Text {
  gone = pairs.filter(pair => pair.is_crossed_off).map(pair => "{pair.low} or {pair.low + 1}")
  "crossed off: {if gone.is_empty() { "none" } else { gone.join(", ") }}"
}

pub view Pairs(name: Str, pairs: List<CardPair>, ...span) {
  <span class="pairs" role="img" aria-label="{words.possessive(name)} pairs, {spoken(pairs)}" ...>
    for pair in pairs key pair.low {
      <span class.crossed-off={pair.is_crossed_off}>"{pair.low}–{pair.low + 1}"</span>
    }
  </span>
}
