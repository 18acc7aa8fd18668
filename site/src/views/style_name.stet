// A style's name, in the color of its frill.
import ../rules/habits { Style }
import ../words

pub view StyleName(kind: Style) {
  <b class="style-name {kind.name}">{words.style_name(kind)}</b>
}
